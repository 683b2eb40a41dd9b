# Reviews

## January 9, 2027, after crops were added
One bug was found, and it's in names. No wrong advice, lost data or panic was seen.

### Bug: an invisible character lets a worker take someone else's name
- **Input.** Ann and Bo are workers, and each has a count in North. Under "Your account", Ann changes her name to `Bo` followed by U+2800, the blank braille pattern. Or she changes it to U+202E, the right-to-left override, followed by `oB`.
- **The right answer** is "Someone else already has that name.", as she gets for `Bo`, or for `Bo` and a zero-width space. NOTES.md says that nobody is given another person's name, and that invisible characters don't make a name different. Its exception is for letters that look alike, and these are Bo's own letters.
- **What it did.** It saved each name. In Chromium, North's list then has both counts as "Counted by Bo", with nothing to tell them apart. With the second name, the round reads "by Bo and Bo". So a worker can have their counts, past ones too, shown as a colleague's.
- **Also saved:** `Grower` and U+2800, `Grower` and the control character U+0001, and a name that's only U+2800. Beside a bay called `North`, a grower can add `North` and U+2800, U+0001 or U+007F.

### For the owner to decide
None of these breaks a written rule, but each could hurt. Today is Monday, March 1, 2027, and each count is on 50 leaves.
1. **A bay that's replanted midweek is still compared with the old plants.** They have 900 pests and 100 predators on Monday, February 22. The grower replants on February 26 and picks that day, and the young plants have 200 and 20 today. The bay is "Turning the corner" and the headline is "Yes, everywhere.", which is the reading that the ticket set out to stop. The crop begins on its week's Monday, as the ticket asks, but nothing warns that this takes in an earlier count.
2. **A release on the old plants holds back one for the new.** This is the first open question in NOTES.md. With a release on February 21, a crop from February 22, and 60 pests and 2 predators that day, the screen answers "Is it in a waiting period?" with "No". After 900 and none today it answers "Yes", and recommends nothing before March 7.
3. **A disabled grower's invitations still work.** Gus invites a second address of his own as a grower, and is then disabled. He follows that link, and signs in as a grower again. The invitation is listed under People, but disabling him doesn't point it out.
4. **A heavy infestation that isn't growing gets no release.** With 2,500, 2,500 and 2,499 pests in three weeks and no predators, the bay is "One to watch", and the headline says "No release is recommended." SPEC.md asks for a rise, and NOTES.md has this as a rule.
5. **A worker can still pass for someone by a look-alike letter,** as NOTES.md allows. `Grower` with a Cyrillic e is accepted, so mending the bug won't end this.

### What was tried
- **On the built server:** a stranger's and a worker's calls, a link used twice, one count sent eight times at once, eight crop dates at once, absurd dates and tallies, and a kill and restart.
- **At size,** with eight pests: 100 bays with 100,000 counts gave the overview in 0.08 s. "All" on a bay with 20,000 counts and the longest notes took 0.3 s, and was 19 MB before compression. One worker's calls got a 429 after about 100,000 in two minutes.
- **In the forms:** lost replies, going offline and reloading during a save; a count that's begun for one bay and left for another; two tabs correcting one count; a pest added or retired, a bay retired and the cards reordered under an open form; a count moved out of its crop; and odd numbers, names and addresses.
- **At the rules' edges:** 9 and 10 leaves, last week and the week before, exactly the ratio, a wait that ends at midnight on an open page, and a time zone that puts today before the crop. The page's proved rules for the headline, a fresh count and the round held there.
- **With accounts:** inviting an address that has an account, deleting an accepted invitation, and restarting with ADMIN_EMAIL set to a disabled grower's, a worker's or a new address.
