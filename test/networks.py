# The lines of the networks that the scripts here share.


# The relays are r0, r1 and so on. `settings` ends each `link` line, and `order` is that of the
# `relay` lines.
def network(versions, links, settings="", order=None):
    lines = [f"relay r{n} version {versions[n]}" for n in order or range(len(versions))]
    return lines + [f"link r{a} r{b} {settings}" for a, b in links]


# A grid's relays are numbered along each row in turn. This has the (x, y) of each.
def grid_places(width, height):
    return [(x, y) for y in range(height) for x in range(width)]


def grid_links(width, height):
    links = []
    for n, (x, y) in enumerate(grid_places(width, height)):
        if x > 0:
            links.append((n, n - 1))
        if y > 0:
            links.append((n, n - width))
    return links


def grid(width, height, version_at, settings=""):
    versions = [version_at(x, y) for x, y in grid_places(width, height)]
    return network(versions, grid_links(width, height), settings)


# Each generation adds a pass-along field, and a translation to the one before.
def generations(count):
    lines = [f"field f{v} pass-along versions {v}+" for v in range(1, count + 1)]
    return lines + [f"translate f{v} to f{v - 1} versions {v}+" for v in range(2, count + 1)]


# The newest relay has one neighbor of each earlier generation. There's no notice yet.
def hub(count):
    lines = generations(count) + [f"relay r{v} version {v}" for v in range(1, count + 1)]
    return lines + [f"link r{count} r{v}" for v in range(1, count)]


# A grid of 200 relays in six generations, 12 of them old, with 5 notices.
def six_generations(hops, settings):
    versions = [1 + n // 16 % 5 if n % 16 == 8 else 6 for n in range(200)]
    lines = generations(6) + network(versions, grid_links(20, 10), settings)
    return lines + [f'at 10 send n{n} from r{n} {hops} f6="x"' for n in range(5)]
