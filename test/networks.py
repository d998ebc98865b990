# Networks in which each generation adds a pass-along field, and a translation to the one before.


def generations(count):
    lines = [f"field f{v} pass-along versions {v}+" for v in range(1, count + 1)]
    return lines + [f"translate f{v} to f{v - 1} versions {v}+" for v in range(2, count + 1)]


# The newest relay has one neighbor of each earlier generation. There's no notice yet.
def hub(count):
    lines = generations(count) + [f"relay r{v} version {v}" for v in range(1, count + 1)]
    return lines + [f"link r{count} r{v}" for v in range(1, count)]


# 200 relays in six generations, 12 of them old, with 5 notices.
def grid(hops, link):
    lines = generations(6)
    for n in range(200):
        lines.append(f"relay r{n} version {1 + n // 16 % 5 if n % 16 == 8 else 6}")
        if n % 20:
            lines.append(f"link r{n} r{n - 1} {link}")
        if n >= 20:
            lines.append(f"link r{n} r{n - 20} {link}")
    return lines + [f'at 10 send n{n} from r{n} {hops} f6="x"' for n in range(5)]
