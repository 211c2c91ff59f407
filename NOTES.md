# Notes

## Open questions
- **Where does the catalog come from?** SPEC.md doesn't say. It's a text file that the server reads as it starts. Farms, machines, fittings and stock are entered in the dialogue, and saved.
- **Does each model have its own series of serial numbers?** A range in the catalog is compared with the machine's serial number whatever its model, so one catalog suits one series.
- **Should leftover stock of a discontinued part be used?** It is, ahead of its replacement, but never where a one-way replacement has been fitted.
- **Does an adapter come again once one has been fitted?** It does, since SPEC.md says "always".
- **May a kit's extra pieces serve another assembly in the same order?** They do. If a part uses up other pieces of its kit, the catalog has to say that it `needs` them.

## Rules that must always hold
1. I'm never offered a part outside its serial range.
2. A one-way replacement is never used backward: once the new part is on, I'm not sent with the old one.
3. A part never leaves without the adapters that it needs.
4. I get as many of a part as the assemblies that I chose hold, or I'm told how many are short.
5. I don't bring again what a kit on my list already contains.
6. My list has only what's on the shelf, and two of us never take the same piece.
7. Once a fitting is confirmed, later lookups show it, even after a power cut.
