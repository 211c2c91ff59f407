# Notes
README.md explains the words that are used here, and ends with the known limits.

## Rules that must always hold
Those that speak of a power cut suppose that the data folder hasn't been damaged or replaced.

1. I'm never offered a part outside its serial range, by itself or in a kit.
2. A one-way replacement is never used backward: once the new part is on, I'm not sent with the old one.
3. A part never leaves without the adapters that it needs, and I carry no others for it.
4. My list has as many of a part as the assemblies that I chose hold, or it tells me how many are short.
5. I bring nothing, loose or in another kit, whose work the spare pieces of a kit on my list could do. Every kit that I bring supplies a part or an adapter that the list calls for.
6. My list has only what's on the shelf, and two of us never take the same piece.
7. Once a fitting or a corrected serial number is confirmed, it lasts, even through a power cut. Later lookups show that fitting, except while it's hidden or displaced.
8. The server never starts on a catalog that has no place for a fitting on record. But whatever I fit, unfit, upgrade or correct, it starts again on the catalog that it was using.
9. If I UNFIT the place that I've just fitted, every lookup shows what it did before that FIT, even with a power cut between the two.
10. Each piece that TAKE took is either used or put back, exactly once, even with a power cut or two of us at once. So RETURN never shelves a piece that's on record as fitted from that van.
11. JOB never tells me to fit a piece that no longer suits the machine, or that lacks its adapters. DONE records nothing that FIT would refuse.
12. Whatever the catalog becomes, an open job doesn't stop the server from starting, and can still be returned.
13. SERIAL changes nothing but the chosen machine's serial number, and nothing at all if it's refused.

## Other rules
### Connections and machines
- Anyone with a token may use every command, on every farm. All farms share one depot.
- A first line that isn't a good LOGIN ends the connection. So does half an hour's silence, or a line that's over 4,096 bytes or takes over two minutes to arrive. An open order is lost with it.
- A chosen machine is known by its name. If it's retired and another is installed under that name, an open dialogue goes on with the new one.
- An upgrade has to be one that the catalog mentions. Fitting a part never records one.
- SERIAL accepts a machine's own number even if a new catalog has put that outside the model's range.
- A fitting that the upgrades already hide or displace stops a SERIAL only if its place would be gone. When the upgrades next change, it's judged by the corrected number. If a SERIAL brings it back into view, it stops a later one that would hide it again.

### The catalog
- A range is compared with the machine's serial number whatever its model, so one catalog suits one series.
- The server won't start, and exits with 2, if the catalog has a malformed line, has dropped a model or a fitted part that a machine has, or has given its number to a kit.
- A fitting's place isn't gone from a new catalog while some choice of upgrades would show it, with the machine's serial number and fittings as they are. For that, a fitting around it counts as hidden just if it was when this one was made. A refusal names the machine and its farm too, and changes no record.

### Packing
- PACK reserves nothing.
- PACK tries a listed part before its replacements, and nearer replacements before further ones, so leftover stock usually goes first. One order may mix old stock with its replacements, even within one cluster.
- Spare pieces go to parts that are short before they stand in for a kit. If either of two kits could stay behind, one that's discontinued, or holds a discontinued part, comes.
- A kit's extra pieces may serve another assembly in the same order. If a part uses up other pieces of its kit, the catalog has to say that it `needs` them.
- An adapter comes again with its part, even once one has been fitted.
- A part whose adapter has run out stays on the shelf, and so does a kit with such a part in it, even as a spare piece. So a part can be short while FIND shows its kit in stock, and neither says why.
- PACK doesn't move scarce stock between parts. If A may become X or Y, B may become X or Z, and the shelf has one X and one Y, then A may get the X and B be short. Nor does it look for the fewest kits or the smallest: it takes the first that the catalog lists.
- A part that has positions is ordered whole. If she also orders a piece inside it, both come: `bail:7` with `bail:7/pulsator/diaphragm` brings a new pulsator, and a service kit for the old one.

### Fittings
- FIT names the piece that went on, and not its kit. Fitting a whole part ends all the fittings at the places inside it, even the hidden ones that left with another part.
- If an upgrade or a new catalog lists another part for a position, an earlier fitting there counts only while it's one of that part's options on this machine. Otherwise it's *displaced*: the listed part is shown and offered, even if the fitted one replaces it one way on other machines.
- A fitting is hidden however deep it is in the part that upgrades have replaced, and also if they've put an assembly there. It shows again once that part is back, however that came about, or once the upgrades bring back what SERIAL or a new catalog has since listed for it.
- Each fitting is judged by itself if it's inside a changed assembly, or a part that SERIAL or a new catalog has displaced, or was saved before fittings recorded the parts around them. So it stays if the new part has the same piece in the same position.
- UNFIT is for a mistaken record, so older parts may be offered again after it. It takes back even a fitting that's displaced or hidden, as long as its place shows a part, and says how many units had one. Each gets back the fittings that were inside it before that FIT, and those made inside it since are forgotten. A unit with no fitting of its own is left alone, with all that's inside it.
- A fitting that has come back, or that was saved before steps back were kept, has no step back, so UNFIT puts the listed part there.
- What comes back is judged against the machine's serial number and upgrades as any fitting is. A step back never stops a SERIAL, or a catalog from loading.

### Jobs
- Even an empty list starts a job. Jobs are numbered from 1 across the depot, and no number is reused.
- Units that show the same part get pieces in the order of the `fit` rows, and the last are short. They're served by path, with positions in alphabetical order and then by number, except that units inside another ordered part come last. They get their adapters in the same turn, in the order of the `adapter` rows.
- After an upgrade, a SERIAL or a new catalog, each adapter that's needed takes the first of its options that the unit's share has, or another if a second need has no choice. The unit is stale if that one's own adapters are lacking, even if the van has them for other units.
- DONE of a whole part leaves the pieces for its inside in the van.
- A FIT of a unit's own piece takes any adapter that its share lacks from the same van, as far as it has them. If the van lacks an adapter, it still gives that adapter's own adapters.
- A unit that loses its piece to a FIT elsewhere stays stale until that FIT is taken back, even if another piece comes free in the van. Each adapter comes from the last unit that has one, which may make a second unit stale. A FIT of either still uses what the van has.
- Jobs know a unit by its path. So a second FIT of a piece there uses no other unit's, even if the part around it has been replaced in between.
- If UNFIT reopens units whose pieces have gone on elsewhere meanwhile, those that were served last are stale. UNFIT of a part also takes back the fittings made inside it since, so their units wait again. A fitting that's more than one step back can't be taken back by itself, so its pieces stay used.
- Where no unit is stale but FIT would refuse, for depth, for lack of room or because the unit is the whole machine, DONE gets an `ERR stale` that names no place. A place that the machine lacks gets `ERR no_place`, unless the job has units there and none of them is waiting.
- RETURN counts used pieces against loose ones first, and then opens kits one by one, in the order of the `bring` rows, if they hold a used piece that's not yet accounted for. Kits hold what they did at TAKE. A number that the catalog no longer sells goes back too, and is shown with its old title.

### Sizes
- The limits are 50,000 farms, 100 machines on a farm, 100,000 fitted units on a machine, 200,000 units visited by a request, and 1,000 places or 500 different parts in an order. A PACK that takes over 30 seconds gets `ERR busy`.
- Steps back don't count as fitted units, and UNFIT is never refused for room. So it can leave a machine with over 100,000, and any FIT that would still leave more than that gets `ERR full`.
- A RETURN that would leave over 1,000,000,000 of a number on the shelf gets `ERR full`, and the job stays open.
