# Reviews

## 2027-01-08, of cac5a98

I drove the built page in Chromium. I tried odd text, bad and cut-off files, one product inside another, repeated imports, two tabs, a full browser, replacing work and getting it back, a rollback, and large diagrams. I also ran 640 generated rounds of edits, imports and waivers against a model of my own, comparing notices, verdicts and the counts of duties, problems and waivers. None differed, and no second import changed anything. I found no proved rule broken.

### Bugs, worst first

**1. With ten imported products, typing one field takes over four minutes.**
- Input: from the sample, import files for P1 to P10. Each lists lib1 to lib500 under Breeze. The product depends on lib1, and each libN on those numbered 2N to 2N+5, where they exist. Then find inkjson, and type "Quill Software Works" into Copyright, at 150 ms a key.
- Right: a few seconds. Teams send "hundreds of components" for each product, this work takes just 2.2 MB, and README.md gives room for ten products of 1,000. inkjson is in none of the ten.
- Seen: the 20 keys took 4 seconds after one import, 64 after five and **260 after ten**. A reload then took 23 seconds. Nothing was lost.

**2. Backspace in an open menu deletes the selected box, without a word.**
- Input: in the sample, review Field Desktop. Under Choices, pick Hedgerow for pixelmill and Strongbox for Atlas Tiles, which leaves it Blocked. Click Panelry UI, open "Wire into…", type "Tr", which moves to Trail Camera, and press Backspace to correct that.
- Right: the diagram doesn't change. The key was meant for the menu, and the same key does nothing to the diagram in a field or a dialog.
- Seen: Panelry UI and its wire were deleted, with no message, and Field Desktop became Ready to approve. The File menu does the same. Undo brings the box back, but only until a reload.

**3. Editing an imported copyright of several lines runs its lines together in the notices.**
- Input: import a component with `"copyright": "2019 Ada Quill\n2021 Bo Reed"`. The report has both lines. Open its form, and type "." at the end of Copyright.
- Right: the two holders stay apart, since only a full stop was added.
- Seen: the form shows "2019 Ada Quill2021 Bo Reed" even before the edit. Afterward the notices say "© 2019 Ada Quill2021 Bo Reed."

**4. The preview splits one missing license by its capitals.**
- Input: preview five components, under MIT, mit, Mit, MIT and mit.
- Right: one license, with a count of 5 and at most three names. README.md says that capitals don't matter in a license's name, and gives one count for each license.
- Seen: "Licenses that the policy lacks (3)", with counts of 2, 2 and 1, and all five names.

### For the owner to decide

Each follows a ticket or README.md, and I saw each happen. The first four can leave a product Ready to approve when it may owe more than it's told.

1. **An import can clear another product's conflict.** Import Kiosk with forms, which depends on glyph under Commonwell. Wire forms by hand into Other, which refuses Publish source and so is Blocked. Import a Kiosk with neither. forms stays but glyph goes, so Other is Ready to approve, and its notices lack glyph. The preview never names Other.
2. **An import can cut off a box that you drew.** Import Kiosk with zip 1 and zip 2, have it refuse Publish source, and wire OtterDB into zip 1. Import zip 1.1 and 2.1 in their place. zip 1 is "kept as your own" but no longer leads to Kiosk, so OtterDB leaves the notices and the conflict goes. The preview doesn't name OtterDB.
3. **A Copied in correction goes when the component gets a new parent.** Correct glyph, under Hedgerow, to Copied in. If the next file has it under forms, it's Linked, and Publish source is no longer owed. The preview does list the lost correction.
4. **A service with an unknown license only warns.** One under "Longreach AND Breeze" leaves a product that refuses Publish source Ready to approve, though Longreach's duty crosses a network.
5. **Two products with one name and different groups are taken for one.** Importing com.elm's "server" 7 replaces the components of com.oak's approved "server" 1. The preview shows it as a new version, and names neither group.
6. **A waiver outlasts a change to what was accepted.** It still held after Commonwell was deleted and another license added under that name, and after Publish source was renamed "Assign patents". It also passed to a new nameless box with the same version and license, but another copyright.
7. **An approval misses what its report leaves out.** Waive and approve Field Desktop, and change Atlas Tiles to 4.0, which blocks it. Waive again with the same reason, and it's Approved without anyone approving it. An approval also outlasted a new version of Anvil Compiler, and a second, Copied in route from Panelry UI.
8. **A renamed license loses its picks at an upgrade.** Pick Hedgerow for an imported "Commonwell OR Hedgerow", rename Hedgerow in the policy, and import the component's next version. It's now used under Commonwell. The preview warns of a lost license, but not of the pick.
9. **Work can be lost in a full browser, or after a rollback.** A tab that couldn't save wrote over another tab's saved edit once it had room, and neither tab said so. With 3 MB of unreadable work, nothing more is saved, though the page says that. One edit in the version from before waivers dropped a waiver, with no message.
10. **Only conflicts have Waive,** though the ticket says each problem. README.md's question on this is still open.
