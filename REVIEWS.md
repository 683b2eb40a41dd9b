# Reviews

## January 9, 2027, after crops were added
One bug was found, and it's in names. No wrong advice, lost data or panic was seen.

### Bug: an invisible character lets a worker take someone else's name
- **Input.** Ann and Bo are workers, and each has a count in North. Under "Your account", Ann changes her name to `Bo` followed by U+2800, the blank braille pattern. Or she changes it to U+202E, the right-to-left override, followed by `oB`.
- **The right answer** is "Someone else already has that name.", as she gets for `Bo`, or for `Bo` and a zero-width space. NOTES.md says that nobody is given another person's name, and that invisible characters don't make a name different. Its exception is for letters that look alike, and these are Bo's own letters.
- **What it did.** It saved each name. In Chromium, North's list then has both counts as "Counted by Bo", with nothing to tell them apart. With the second name, the round reads "by Bo and Bo". So a worker can have their counts, past ones too, shown as a colleague's.
- **Also saved:** `Grower` and U+2800, `Grower` and the control character U+0001, and a name that's only U+2800. Beside a bay called `North`, a grower can add `North` and U+2800, U+0001 or U+007F.

### For the owner to decide
None of these breaks a written rule, but each could hurt. Today is Monday, March 1, 2027, and each count is on 50 leaves.
1. **A bay that's replanted midweek is still compared with the old plants.** They have 900 pests and 100 predators on Monday, February 22. The grower replants on February 26 and picks that day, and the young plants have 200 and 20 today. The bay is "Turning the corner" and the headline is "Yes, everywhere.", which is the reading that the ticket set out to stop. The crop begins on its week's Monday, as the ticket asks, but nothing warns that this takes in an earlier count.
2. **A release on the old plants holds back one for the new.** This is the first open question in NOTES.md. With a release on February 21, a crop from February 22, and 60 pests and 2 predators that day, the screen answers "Is it in a waiting period?" with "No". After 900 and none today it answers "Yes", and recommends nothing before March 7.
3. **A disabled grower's invitations still work.** Gus invites a second address of his own as a grower, and is then disabled. He follows that link, and signs in as a grower again. The invitation is listed under People, but disabling him doesn't point it out.
4. **A heavy infestation that isn't growing gets no release.** With 2,500, 2,500 and 2,499 pests in three weeks and no predators, the bay is "One to watch", and the headline says "No release is recommended." SPEC.md asks for a rise, and NOTES.md has this as a rule.
5. **A worker can still pass for someone by a look-alike letter,** as NOTES.md allows. `Grower` with a Cyrillic e is accepted, so mending the bug won't end this.

### What was tried
- **On the built server:** a stranger's and a worker's calls, a link used twice, one count sent eight times at once, eight crop dates at once, absurd dates and tallies, and a kill and restart.
- **At size,** with eight pests: 100 bays with 100,000 counts gave the overview in 0.08 s. "All" on a bay with 20,000 counts and the longest notes took 0.3 s, and was 19 MB before compression. One worker's calls got a 429 after about 100,000 in two minutes.
- **In the forms:** lost replies, going offline and reloading during a save; a count that's begun for one bay and left for another; two tabs correcting one count; a pest added or retired, a bay retired and the cards reordered under an open form; a count moved out of its crop; and odd numbers, names and addresses.
- **At the rules' edges:** 9 and 10 leaves, last week and the week before, exactly the ratio, a wait that ends at midnight on an open page, and a time zone that puts today before the crop. The page's proved rules for the headline, a fresh count and the round held there.
- **With accounts:** inviting an address that has an account, deleting an accepted invitation, and restarting with ADMIN_EMAIL set to a disabled grower's, a worker's or a new address.

## January 9, 2027, a second look at the same code
This went where the review above didn't, mostly in Chromium against the built server. One small bug was found. No wrong advice, loss of saved data or server panic was seen. The bug above still stands. Today is Saturday, January 9, 2027, and a count is on 50 leaves unless it says otherwise.

### Bug: retiring a pest closes a worker's open correction
- **Input.** Pests and Mites are in use. North's only count is Ann's, with 20 pests and 2 predators, and mites blank. On North's screen she presses Correct, changes 20 to 200, enters 3 mites and 1 of their predator, and types the note `Missed a zero`. Before she saves, the grower retires Mites.
- **The right answer** is that the form stays, with what she typed. NOTES.md says, "If an insect goes out of use while a form has a new number for it, its field stays until that's taken back, and the form is refused meanwhile." That's what happens if someone has counted mites in North before.
- **What it did.** The form closed by itself, and the count stayed at 20. A notice said that her text may not have been saved, and quoted 200, the note, 3 and 1 without their labels. Correct then opened with the old figures, so she had to type it all again.
- **The form also closes,** with that notice, if the grower adds a greenhouse's second pest, or begins a crop in a later week than the count's. So it does if a colleague's count pushes its week out of the latest 13. In those last two cases, pressing "All" opens it again unasked, with the old figures. Adding a third pest leaves it open.

### For the owner to decide
1. **A card gives the warnings of only its most urgent pest.** Pests have 20 with 1 predator on January 2, and 60 with 2 today. Mites had 10 with 1 on July 4, 2026 and 60 with 1 on July 11, and haven't been counted since. The headline recommends both predators, and nothing on the overview says that the mites' figures are 182 days old. Only their tab on the bay's screen does. After a count of mites on 6 leaves today, the card doesn't show "6 of 10 leaves" either. That fits the ticket for several pests, but NOTES.md says that the card shows it for any pest.
2. **A thin week's outbreak gives no warning if it's within the ratio.** The only bay has 40 pests and 10 predators on December 26, 20 and 10 on January 2, and 900 and 90 on 9 leaves today. That's a jump from 0.40 to 100 per leaf, but the headline is "Yes, everywhere." and the bay's screen says "Pests are falling". It follows the rule for thin weeks.
3. **A release from before a pest's first counted week isn't on its chart,** even under "All". With those counts, a release on December 19 has no mark. So a release that's made at planting, before anyone counts, may never be charted.
4. **A release can be recorded twice after a lost reply, if the grower cancels and types it again.** In a scene, the replies were lost for two minutes. Pressing Save again was refused, but after Cancel, the same release was saved a second time. The page did warn that the first may have been saved, and the form named its waiting period.

### What was tried
- **Typing:** ratios and amounts such as `2,5`, `1.500` and `1 500`, with the browser set to American English, German, French and Icelandic; ten quick taps on a tally; double clicks on Retire and on a role's button; and two identical counts in a row.
- **Tables and charts:** sorting across the pests' tabs, searching the releases, nonsense in a bay's address, and a year's chart, with a bay's screen on a phone too. Names and notes with markup, NULs, accents and emoji were saved, and the server restarted on them.
- **Open forms:** a count that's corrected while its removal is being confirmed, a release that's abandoned for another bay's, and a card that moves under its dialog.
- **In scenes:** a draft that's restored after a pest is added, a second worker on the same device, a session that runs out under a begun count, a retry after nine days, and a full or failing disk.
- **Accounts and settings:** inviting someone again, a disabled invitation, odd addresses and time zones, ADMIN_EMAIL set to someone who's only invited, and demoting and disabling someone whose page is open. The documents that the server draws gave a visitor no bay's name, and a worker no email address.
- **At size, in the page:** with 100 bays, eight pests, 12,000 counts and 20,800 releases, the overview, the round, the releases and "All" each opened in about a second or less. With the processor slowed fourfold, the slowest took 2.6 s.
- **Not settled:** a scene that leaves the count screen showing for one wait of 31 days stops, saying that the page sent over 1,000 requests with no time passing. A 25-hour wait across the same session's end doesn't, and a page whose user was disabled didn't loop in Chromium, so it may be the simulation.
- **Not tried:** backups, since this copy of Stet has no backup tool, and a real mail relay.
