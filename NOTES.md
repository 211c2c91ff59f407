# Notes

## Open questions
- Should a unit that has lost its piece to a FIT elsewhere get another, if one comes free in the van? And should it give up its adapters first? The ticket says neither. So it stays stale until that FIT is taken back, and each adapter comes from the last unit that has one, which may make a second unit stale. FIT still uses what the van has.
- Should a hidden fitting outlast a FIT of the whole part that displaced its own? After `FIT pump/spring PS-20`, `UPGRADE vsd`, `FIT pump VP-2` and `DOWNGRADE vsd`, the PS-20 doesn't come back. Fitting a whole part still ends all the fittings at the places inside it, so it counts as fitting the spring's place.

## Rules that must always hold
1. I'm never offered a part outside its serial range.
2. A one-way replacement is never used backward: once the new part is on, I'm not sent with the old one.
3. A part never leaves without the adapters that it needs, and I carry no others for it.
4. I get as many of a part as the assemblies that I chose hold, or I'm told how many are short.
5. I don't bring again what a kit on my list already contains, or a kit that I won't open.
6. My list has only what's on the shelf, and two of us never take the same piece.
7. Once a fitting is confirmed, later lookups show it, even after a power cut, except while upgrades have replaced a part that it was made inside.
8. The server never starts on a catalog that has no place for a fitting on record.
9. Whatever I fit, unfit, upgrade or correct, the server starts again on the catalog that it was using.
10. If I UNFIT the place that I've just fitted, every lookup shows what it did before that FIT, even with a power cut between the two.
11. Each piece that TAKE took is either used or put back, exactly once, even with a power cut or two of us at once.
12. DONE records nothing that FIT would refuse.
13. Whatever the catalog becomes, an open job doesn't stop the server from starting, and can still be returned.
14. Once a correction of a serial number is confirmed, it lasts, even through a power cut.
15. A SERIAL that's refused changes nothing.
16. SERIAL never changes the stock or another machine.
17. JOB never tells me to fit a piece that no longer suits the machine, or that lacks its adapters.
18. RETURN never shelves a piece that's on record as fitted from that van.
19. I never bring a kit whose work my other kits' spare pieces could do.

## Other rules
- The catalog is a text file that the server reads as it starts. Farms, machines, fittings and stock are entered in the dialogue, and saved.
- A range in the catalog is compared with the machine's serial number whatever its model, so one catalog suits one series.
- Anyone with a token may use every command, on every farm. All farms share one depot.
- A first line that isn't a good LOGIN ends the connection. So does half an hour's silence, or a line that's over 4,096 bytes or takes over two minutes to arrive. An open order is lost with it.
- PACK reserves nothing. TAKE takes exactly the list that was last shown, or nothing if the stock no longer covers it or the machine has changed: its serial number, its upgrades, or how many of each part are at the order's places.
- Only TAKE, RETURN, RECEIVE and COUNT change the stock. FIT doesn't, and it names the piece that went on and not its kit.
- Leftover stock of a discontinued part is used ahead of its replacement, but never where a one-way replacement has been fitted.
- Spare pieces go to parts that are short before they stand in for a kit. If either of two kits could stay behind, one that's discontinued, or holds a discontinued part, comes.
- Where a kit replaces a part, the catalog names the piece of the kit that takes the old part's place, so two old parts can share one kit.
- A kit's extra pieces may serve another assembly in the same order. If a part uses up other pieces of its kit, the catalog has to say that it `needs` them.
- An adapter comes again with its part, even once one has been fitted.
- A part whose adapter has run out stays on the shelf, and so does a kit with such a part in it, even as a spare piece. So a part can be short while FIND shows its kit in stock, and neither says why.
- PACK doesn't move scarce stock between parts. If A may become X or Y, B may become X or Z, and the shelf has one X and one Y, then A may get the X and B be short. Nor does it prefer a small kit: it takes the first that the catalog lists.
- If she orders a whole part and a piece inside it, both come: `bail:7` with `bail:7/pulsator/diaphragm` brings a new pulsator, and a service kit for the old one.
- One order may mix old stock with its replacements, even within one cluster.
- A part that has positions is ordered whole. Fitting a whole part ends the fittings inside the old one.
- If an upgrade or a new catalog lists another part for a position, an earlier fitting there counts only while it's one of that part's options on this machine. Otherwise the listed part is shown and offered, even if the fitted one replaces it one way on other machines.
- A fitting that was made inside a part, at any depth, is hidden while a change of upgrades has put another part, or an assembly, in that part's place. It shows again once that part is back, however that came about, or once the upgrades bring back what SERIAL or a new catalog has since listed for it.
- Each fitting is judged by itself if it's inside a changed assembly, or a part that SERIAL or a new catalog has displaced, or was saved before fittings recorded the parts around them. So it stays if the new part has the same piece in the same position.
- UNFIT is for a mistaken record, so older parts may be offered again after it. It takes back the latest FIT of each unit at its place, even one that an upgrade has displaced or hidden, and says how many units had one. Each gets back the record that it had just before, with the fittings that were then inside it. Those made inside it since are forgotten. A unit with no fitting of its own is left alone, with all that's inside it.
- One step back is kept for each unit, and saved. A fitting that has come back, or that was saved before steps were kept, has none, so UNFIT puts the listed part there.
- What comes back is judged against the machine's serial number and upgrades as any fitting is. A step back never stops a SERIAL, or a catalog from loading, and a fitting in it doesn't come back if by then the catalog has dropped its part or the machine has no place for it.
- Every TAKE starts a job, even with an empty list. Jobs are numbered from 1 across the depot, and no number is reused. A machine with an open job can't be retired.
- Units that show the same part get pieces in the order of the `fit` rows, and the last are short. They're served by path, with positions in alphabetical order and then by number, except that units inside another ordered part come last. They get their adapters in the same turn, in the order of the `adapter` rows.
- After an upgrade, a SERIAL or a new catalog, each adapter that's needed takes the first of its options that the unit's share has, or another if a second need has no choice. The unit is stale if that one's own adapters are lacking, even if the van has them for other units.
- Any fitting settles the waiting and short units at or inside it, in every open job. So DONE of a whole part leaves the pieces for its inside in the van.
- A FIT of a unit's own piece takes any adapter that its share lacks from the same van, as far as it has them. If the van lacks an adapter, it still gives that adapter's own adapters.
- Jobs know a unit by its path. So a second FIT of a piece there uses no other unit's, even if the part around it has been replaced in between.
- When UNFIT takes back a fitting, the units that it settled in open jobs are open again. If their pieces have gone on elsewhere meanwhile, those that were served last are stale. UNFIT of a part also takes back the fittings made inside it since, so their units wait again. A fitting that's more than one step back can't be taken back, so its pieces stay used.
- A unit more than 32 steps deep may be taken, but can't be fitted.
- Where no unit is stale but FIT would refuse, for depth or lack of room, DONE gets an `ERR stale` that names no place. A place that the machine lacks gets `ERR no_place`, unless the job has units there and none of them is waiting.
- RETURN counts used pieces against loose ones first, and then opens kits one by one, in the order of the `bring` rows, if they hold a used piece that's not yet accounted for. Kits hold what they did at TAKE. A number that the catalog no longer sells goes back too, and is shown with its old title.
- A RETURN that would leave over 1,000,000,000 of a number on the shelf gets `ERR full`, and the job stays open.
- A chosen machine is known by its name. If it's retired and another is installed under that name, an open dialogue goes on with the new one.
- SERIAL changes only the chosen machine's serial number. The number that it already has is always OK, even if a new catalog has put that outside the model's range.
- A fitting that the upgrades already hide or displace stops a SERIAL only if its place would be gone. When the upgrades next change, it's judged by the corrected number. If a SERIAL brings it back into view, it stops a later one that would hide it again.
- An upgrade has to be one that the catalog mentions. Fitting a part never records one.
- The server won't start, and exits with 2, if the catalog is malformed or has dropped a model or a fitted part that a machine has, or has given its number to a kit.
- Nor will it start if the catalog no longer gives a machine a unit that has a fitting. It names one such place, its machine and its farm, and changes no saved data. A place isn't gone while some choice of upgrades would show it, with the machine's serial number and fittings as they are. For that, a fitting around it counts as hidden just if it was when this one was made.
- The limits are 50,000 farms, 100 machines on a farm, 100,000 fitted units on a machine, 200,000 units visited by a request, 32 steps in a place, and 1,000 places or 500 different parts in an order. A PACK that takes over 30 seconds gets `ERR busy`.
- A TAKE whose job would take over 64 MB to save gets `ERR not_saved`. README.md says how large that is.
- Steps back don't count as fitted units, and UNFIT is never refused for room. So it can leave a machine with over 100,000, and any FIT that would still leave more than that gets `ERR full`.
