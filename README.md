# Milking equipment parts finder
A TCP server that tells a dairy technician which spares to bring for one farm's machine. She descends through the assemblies that its serial number and upgrades give it. The server follows discontinued parts to their replacements, kits and adapters, packs a list from current stock, and remembers what she fits.

## Running it
    stet build
    TOKENS=mere:a-long-token-for-mere tmp/main --listen 127.0.0.1:9000 --catalog example/catalog.txt

TOKENS has a `name:token` pair for each technician, with commas between. Tokens travel as plain text, so use a private network or a tunnel. Farms, machines, fittings and stock are saved in data/, or in `--data DIR`. To load a new catalog, restart the server.

## The dialogue
Connect with `nc 127.0.0.1 9000`, and type what follows each `>`. A reply is some indented rows, and then a line with `OK …` or `ERR reason …`.

    OK milking equipment parts finder, LOGIN to begin
    > LOGIN a-long-token-for-mere
    OK kia ora mere
    > RECEIVE PK-20 6
    OK 6 x PK-20 Pulsator service kit
    > RECEIVE OR-7 40
    OK 40 x OR-7 O-ring
    > NEWFARM rimu Rimu Downs
    OK rimu Rimu Downs
    > FARM rimu
    OK rimu Rimu Downs
    > INSTALL shed ROTARY-50 1500
    OK shed ROTARY-50 serial 1500
    > MACHINE shed
    OK shed ROTARY-50 serial 1500
    > OPEN bail:7-8/pulsator
      diaphragm: 4 x PD-10 Rubber diaphragm (discontinued)
      seal: 6 x OR-7 O-ring
      spring: 2 x PS-10 Steel spring (discontinued)
    OK /bail:7-8/pulsator
    > FIND diaphragm
      has 4 x PD-10 Rubber diaphragm (discontinued)
        use PD-20 Silicone diaphragm, 0 in stock
          comes in PK-20 Pulsator service kit, 6 in stock
    OK /bail:7-8/pulsator/diaphragm
    > ORDER
    OK 0 places on the order
    > ADD diaphragm
    OK 1 place on the order
    > ADD seal
    OK 2 places on the order
    > PACK
      bring 2 x PK-20 Pulsator service kit
      fit 6 x OR-7
      fit 4 x PD-20 for PD-10
      spare 2 x PS-20 Stainless spring
    OK 2 to bring, 0 short
    > TAKE
    OK taken, 2 to bring, 0 short
    > FIT diaphragm PD-20
    OK fitted 4 x PD-20 at /bail:7-8/pulsator/diaphragm
    > LIST
      diaphragm: 4 x PD-20 Silicone diaphragm
      seal: 6 x OR-7 O-ring
      spring: 2 x PS-10 Steel spring (discontinued)
    OK /bail:7-8/pulsator

HELP lists all the commands. A *place* is a path from the open assembly, or from the top if it begins with `/`. `bail:7/pulsator` is one pulsator, `bail:1-10/pulsator` is ten, `bail/pulsator` is all of them, and `.` is where she is. Ordering an assembly orders every part in it.

In a packing list, the `bring` rows are all that comes off the shelf. The `fit`, `adapter` and `spare` rows say what those pieces are for, and `short` rows name the installed parts that there's nothing for today.

## The catalog
[example/catalog.txt](example/catalog.txt) shows the format. `model`, `assembly`, `part` or `kit`, with a number and a title, declares an item. An assembly isn't sold whole. These lines describe the item above them:

| Line | Means |
|-|-|
| `only CONDITION` | The item is only for these machines. With several such lines, any one will do. |
| `has POSITION COUNT NUMBER [CONDITION]` | It holds that many of a part or an assembly. |
| `discontinued` | It's offered only while stock lasts. |
| `replaced-by PART [CONDITION]` | That part may take this one's place, but never the reverse. |
| `swaps-with PART [CONDITION]` | Either may take the other's place. |
| `needs COUNT PART [CONDITION]` | Each one needs these adapters. A replacement lists its own, and inherits none. |
| `contains COUNT PART` | The kit holds these. |
| `comes-in KIT` | That kit is brought when this part isn't on the shelf by itself. |

A condition is any of `serials 1000-1999` (either end may be open), `with UPGRADE` and `without UPGRADE`. Where a kit replaces a part, the old part is `replaced-by` the piece that takes its place, and that piece `comes-in` the kit. So two old parts can share one kit.

## What's proved
For any catalog, machine and stock, the packing list that's planned has these properties:
- Every part and adapter to be fitted, every kit, and everything in those kits is within its `only` serial ranges.
- Each part and adapter to be fitted is the one that was called for, or is reached from it by following replacements forward.
- Every part in the van, loose or in a kit, has all the adapters that it needs on this machine.
- The loose parts are exactly those to be fitted, less what the kits hold under the same number.
- The shelf has every kit and loose part.
- What's supplied and what's short add up to what was wanted.

It's also proved that following replacements misses none, that only a part that could be offered for a unit is recorded as fitted there, that taking pieces lowers the stock by exactly those pieces, and that no request is carried out before a token has been accepted.

## What's only tested
- Reading the catalog, and refusing one in which a detour leads back along a one-way replacement.
- Finding what's at a place, which includes filtering positions, applying fittings and multiplying quantities.
- That a list supplies what it can, uses a kit's spare piece in place of an older number, and brings no needless kit. These are tried on random depots. The search is greedy, so where parts compete for stock it may report a shortage that a cleverer choice would avoid.
- The text of the replies, technicians acting at once, and that confirmed writes survive crashes and power cuts.

test/run.stet packs the largest allowed order, which takes about ten seconds.
