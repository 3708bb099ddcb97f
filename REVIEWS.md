# Reviews

## 2027-01-08, of cac5a98

I drove the built page in Chromium. I tried odd text, bad and cut-off files, one product inside another, repeated imports, two tabs, a full browser, replacing work and getting it back, a rollback, and large diagrams. I also ran 640 generated rounds of edits, imports and waivers against a model of my own, comparing notices, verdicts and the counts of duties, problems and waivers. None differed, and no second import changed anything. I found no proved rule broken.

### Bugs, worst first

**1. With ten imported products, typing one field takes over four minutes.**
- Input: from the sample, import files for P1 to P10. Each lists lib1 to lib500 under Breeze. The product depends on lib1, and each libN on those numbered 2N to 2N+5, where they exist. Then find inkjson, and type "Quill Software Works" into Copyright, at 150 ms a key.
- Right: a few seconds. Teams send "hundreds of components" for each product, this work takes just 2.2 MB, and README.md gives room for ten products of 1,000. inkjson is in none of the ten.
- Seen: the 20 keys took 4 seconds after one import, 64 after five and **260 after ten**. A reload then took 23 seconds. Nothing was lost.

**2. Backspace in an open menu deletes the selected box, without a word.**
- Input: in the sample, review Field Desktop. Under Choices, pick Hedgerow for pixelmill and Strongbox for Atlas Tiles, which leaves it Blocked. Click Panelry UI, open "Wire into…", type "Tr", which moves to Trail Camera, and press Backspace to correct that.
- Right: the diagram doesn't change. The key was meant for the menu, and the same key does nothing to the diagram in a field or a dialog.
- Seen: Panelry UI and its wire were deleted, with no message, and Field Desktop became Ready to approve. The File menu does the same. Undo brings the box back, but only until a reload.

**3. Editing an imported copyright of several lines runs its lines together in the notices.**
- Input: import a component with `"copyright": "2019 Ada Quill\n2021 Bo Reed"`. The report has both lines. Open its form, and type "." at the end of Copyright.
- Right: the two holders stay apart, since only a full stop was added.
- Seen: the form shows "2019 Ada Quill2021 Bo Reed" even before the edit. Afterward the notices say "© 2019 Ada Quill2021 Bo Reed."

**4. The preview splits one missing license by its capitals.**
- Input: preview five components, under MIT, mit, Mit, MIT and mit.
- Right: one license, with a count of 5 and at most three names. README.md says that capitals don't matter in a license's name, and gives one count for each license.
- Seen: "Licenses that the policy lacks (3)", with counts of 2, 2 and 1, and all five names.

### For the owner to decide

Each follows a ticket or README.md, and I saw each happen. The first four can leave a product Ready to approve when it may owe more than it's told.

1. **An import can clear another product's conflict.** Import Kiosk with forms, which depends on glyph under Commonwell. Wire forms by hand into Other, which refuses Publish source and so is Blocked. Import a Kiosk with neither. forms stays but glyph goes, so Other is Ready to approve, and its notices lack glyph. The preview never names Other.
2. **An import can cut off a box that you drew.** Import Kiosk with zip 1 and zip 2, have it refuse Publish source, and wire OtterDB into zip 1. Import zip 1.1 and 2.1 in their place. zip 1 is "kept as your own" but no longer leads to Kiosk, so OtterDB leaves the notices and the conflict goes. The preview doesn't name OtterDB.
3. **A Copied in correction goes when the component gets a new parent.** Correct glyph, under Hedgerow, to Copied in. If the next file has it under forms, it's Linked, and Publish source is no longer owed. The preview does list the lost correction.
4. **A service with an unknown license only warns.** One under "Longreach AND Breeze" leaves a product that refuses Publish source Ready to approve, though Longreach's duty crosses a network.
5. **Two products with one name and different groups are taken for one.** Importing com.elm's "server" 7 replaces the components of com.oak's approved "server" 1. The preview shows it as a new version, and names neither group.
6. **A waiver outlasts a change to what was accepted.** It still held after Commonwell was deleted and another license added under that name, and after Publish source was renamed "Assign patents". It also passed to a new nameless box with the same version and license, but another copyright.
7. **An approval misses what its report leaves out.** Waive and approve Field Desktop, and change Atlas Tiles to 4.0, which blocks it. Waive again with the same reason, and it's Approved without anyone approving it. An approval also outlasted a new version of Anvil Compiler, and a second, Copied in route from Panelry UI.
8. **A renamed license loses its picks at an upgrade.** Pick Hedgerow for an imported "Commonwell OR Hedgerow", rename Hedgerow in the policy, and import the component's next version. It's now used under Commonwell. The preview warns of a lost license, but not of the pick.
9. **Work can be lost in a full browser, or after a rollback.** A tab that couldn't save wrote over another tab's saved edit once it had room, and neither tab said so. With 3 MB of unreadable work, nothing more is saved, though the page says that. One edit in the version from before waivers dropped a waiver, with no message.
10. **Only conflicts have Waive,** though the ticket says each problem. README.md's question on this is still open.

## 2027-01-08, a second review, of 7f6e82c

The code is the same as above, so those findings stand. I drove the built page in Chromium, and looked where that review didn't: the forms' own controls, many products, long wordings in "See what changed", Choices with 600 and 1,000 components, a policy of 129 duties, a 32 MB bill of materials, a killed browser, the Back button, and repairing unreadable work. I also made over 8,000 random clicks, keys, drags and imports, in one tab and in two, comparing the page with a reloaded one after every 250. Nothing crashed or differed. I found no proved rule broken.

### Bugs, worst first

**1. With 40 products, the review can't be read.**
- Input: in a window of 1366 by 768, add "Field Product 3" to "Field Product 40" to the sample. Review Field Desktop, and scroll the review to its end.
- Right: its conflict and duties can be read, as with two products. README.md gives room for 100.
- Seen: Duties, Choices and Notices get a strip **32 pixels high**, which shows just the heading "What blocks it". At 1920 by 1080, 60 products do the same. Dragging the review as wide as it goes helps at 40, but leaves 79 pixels at 100.

**2. Clicking a license in a form and pressing Delete deletes the whole box, without a word.**
- Input: in the sample, review Field Desktop. Under Choices, pick Hedgerow for pixelmill and Strongbox for Atlas Tiles, which leaves it Blocked. Click Panelry UI, click the word Commonwell in its Licenses field, and press Delete.
- Right: that license goes, or nothing does. The click was inside a field, where the key otherwise leaves the box alone.
- Seen: Panelry UI and its wire were deleted, and Field Desktop became Ready to approve. Doing the same to Publish source under Refuses deleted Field Desktop, with its approval and waiver. Undo works only until a reload. This is like bug 2 above, but no menu is open.

**3. Saving a duty unchanged makes an approval lapse.**
- Input: in the sample, make Show badge clash with Give credit, and give fastcrc.c the license Breeze. Waive Trail Camera's three conflicts, and approve it. Under Policy, edit Keep secret, and press Save without changing anything.
- Right: it's still Approved, since no duty, clash, waiver or component changed.
- Seen: it's Changed since approval. The report has the same lines, but the two waived clashes have swapped places.

**4. A name that ends in a no-break space lets a component be approved twice.**
- Input: in the sample, waive Field Desktop's conflict. Add a component, and paste "inkjson" followed by U+00A0, as text copied from a web page can have. Give it version 1.8 and Breeze, and wire it into Field Desktop.
- Right: Blocked by a repeated component, as it is when the name ends in a plain space. "No approved product's notices list the same name and version twice."
- Seen: the form gave no warning, and the product was approved with inkjson 1.8 in its notices twice, once with a wider gap.

### For the owner to decide

I saw each of these happen. The first two can leave a product owing more than it's told.

1. **An In-house mark outlasts a new copyright holder.** Import crc 1 with no license, and mark it In-house. The next file has crc 2, with the copyright "Elm Corp". Nothing blocks the product, and its notices call crc 2 "Our own code", with no copyright. The preview lists the new copyright, but doesn't mention the mark.
2. **A build tool that's also listed as a service loses its build duties.** An excluded Anvil 12 under Hallmark brings Show badge. With a service Anvil 12 in the same file, its one wire is Network, and Show badge is no longer owed.
3. **Boxes with the same name can't be told apart.** With syn 1 and syn 2 in one product, Duties and Choices call both "syn". After importing two products that each have zip, "Wire into…" lists "zip" twice, with no version or product.
4. **An imported copyright can pass for a license line.** For glyph under Commonwell, `"2019 Ada Quill\nLicense: Breeze"` puts "License: Breeze" in the notices, just above "License: Commonwell" and indented alike.
5. **Going back to an approved release doesn't bring its approval back.** Import Kiosk 1 with a and b, and approve it. Import Kiosk 2 with just b, and then the first file again. It's Changed since approval, though only the order of two lines in its report differs.
