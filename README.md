# Relays of Mixed Ages

A reference model for trying out an extension before relays of several generations have to coexist.
You define fields, the versions that understand them, and a network. Simulated relays learn their
neighbors' abilities, translate where a rule allows, and flood notices through losses and upgrades.
The command reports what each recipient got, and which relays blocked the rest.

    stet build
    tmp/main examples/valley.txt
    tmp/main examples/valley.txt --seed 7 --until 15 --trace

`--seed` picks the losses and delays, `--until` stops after a tick, and `--trace` first prints every
packet and decision. With no file, it reads standard input. It exits with 0 after any report, 1 for a
mistake in the scenario, 2 for a wrong option or an unreadable file, and 3 if output was lost.

## A scenario

    field zone     essential   versions 1+
    field area     essential   versions 3+
    field map      pass-along  versions 3+
    field battery  one-hop     versions 2+ renewed
    translate area to zone versions 3+ "riverbank"="north"

    relay town version 3
    relay mill version 1
    relay farm version 3
    link town mill
    link mill farm loss 20% delay 1-3

    at 10 send flood from town area="riverbank" map=0x00ff battery="80"

gives

    Notice flood, sent by town at tick 10
      area="riverbank" (essential)
      map=0x00ff (pass-along)
      battery="80" (one-hop)

      relay  version  got it at  area             map     battery
      mill   1        11         as zone="north"  unread  unread
      farm   3        13         as zone="north"  intact  missing

      Without area as written: farm, mill
        mill (version 1) doesn't understand area, so it needs a translation
      Without battery as written: farm
        mill (version 1) doesn't understand battery, so it drops that field

    Relays in the way
      relay  version  doesn't understand  hindered
      mill   1        area, battery       flood

    Settled at tick 16. Packets: 15 sent, 1 lost.

`got it at` has a tick for each copy that brought something new. `intact` means byte for byte as the
author wrote it, and so does `unread`, where the relay can't understand the field. `-` marks a one-hop
field that wasn't meant to come this far.

| Line | Meaning |
|-|-|
| `field NAME KIND versions LIST [renewed]` | These versions understand the field. A LIST looks like `1,3-4,6+` |
| `translate FIELD to FIELD versions LIST [VALUE=VALUE ...]` | These versions have the rule. With no values, it keeps the bytes |
| `relay NAME version N` | A relay, and the version that it starts on |
| `link RELAY RELAY [loss N%] [delay TICKS]` | A two-way link. The loss is 0 to 99%, and the delay, such as `2` or `1-5`, is 1 by default |
| `at TICK send NOTICE from RELAY [FIELD=VALUE ...]` | The relay writes a notice, for all the others |
| `at TICK upgrade RELAY to N` | The relay changes version. A lower one is a rollback |
| `at TICK cut RELAY RELAY`, `at TICK mend RELAY RELAY` | The link goes down, or comes back |

A value is `"text"`, with no escapes, or hex such as `0x00ff`. A name has ASCII letters, digits, `_`,
`-` and `.`, and is defined above its uses. `#` begins a comment.

| KIND | If a relay doesn't understand the field |
|-|-|
| `essential` | It's sent a translation in the field's place, or else the notice goes around it |
| `pass-along` | It preserves the field. It's also sent a translation, if there is one |
| `one-hop` | It drops the field. So does a relay that understands it, unless the field is `renewed` |

The rules that a relay follows are in src/relay.stet and src/forwarding.stet. NOTES.md has the
choices that the spec left open.

## What's proved
These hold for one relay, whatever events reach it and in whatever order.
- Each copy that it forwards has every pass-along field of the copy that it took in, byte for byte.
- It never delivers or forwards a copy with an essential field that it can't understand. Nor does it
  offer one to a neighbor that can't, going by what it has learned of that neighbor.
- A stripped copy never shuts out a fuller one. If the relay can understand a copy, and holds none
  that has all of its fields, it delivers it. It also offers it, less the one-hop fields that end
  there, to each neighbor that it knows can understand it and that hasn't confirmed a copy as full.
  It does so again at each timeout.
- An essential field is forwarded as it is, or translated for a neighbor that can't understand it.
  Every field that's sent was held, or follows from a held one by the relay's rules.
- A one-hop field only leaves its author or a relay that renews it.

It's also proved that a version understands just the fields that list it.

## What's only tested
- That a translation is found and offered whenever the rules allow one, that relays learn each other's
  abilities, and that waiting notices go out after an upgrade or a mend.
- That the whole network ends up with what a plain model says, whatever is lost, and keeps the rules
  through upgrades, rollbacks and cuts. The tests generate small networks, and run one of 2,500 relays.
- Reading scenarios, and the report, including that it accounts for all that was missed and only
  blames a relay for a field that it doesn't understand.
