# Are the Good Bugs Winning?

A web app for a greenhouse that fights pests with predators. Workers count up to eight pests and their predators on a few leaves. The app pools each pest's week in each bay, plots its path on a chart of pests against predators, and shows which bays are turning the corner and which need a release of which predator. The grower lists the bays and the insects, sets the limits, records each release, and says when a replanted bay's crop began, which starts its advice afresh. NOTES.md has the rules in full.

    ADMIN_EMAIL=you@example.com ADMIN_PASSWORD=a-long-password stet run

Open http://127.0.0.1:8080 and sign in with those, as the grower. List the pests and the bays and choose your time zone under Settings, and then invite the workers under People. Nobody can join uninvited, and `stet run` prints the mail that it would send. Any grower can demote or disable another.

## Limits
- Disabling a grower, or making them a worker, deletes only those of their invitations that nobody has accepted. Accepted accounts stay, even a second one of their own, so look through People afterwards.
- Whoever last invited someone is that invitation's sender, so it goes or stays with them.
- An invitation from a build that didn't save senders works until any grower is next disabled or made a worker, and is deleted then. That's so even if its sender was disabled before the upgrade, so delete any that you don't trust.
- A new name is refused if it has nothing to see, or has a hidden character such as U+2800. One that's already saved may be kept, and works as before, so it can still look like another.
- Letters that only look alike, such as a Latin and a Cyrillic a, still make different names.

## What's proved
`stet prove` shows the rules below. A bay or a pest is *in use* until it's retired, and a predator while one of its pests is. A pest's week is *full* once it has the grower's minimum of leaves, and *thin* until then. *Winning* means "Turning the corner" or "Under control".

These hold for every change to the saved data, including any kind that's added later:
- Only a grower records or removes a release, changes a bay or the date that its crop began, or changes the settings or the lists of pests and predators.
- A count is only reported or corrected from its author's own account, and only they or a grower can remove it.
- No bay, pest or predator is ever deleted, no release is ever edited, and a pest keeps its predator.
- A count is only saved if it has at least one pest, each pest has its predator's number, and each predator has one of its pests.
- No tally is entered, changed or blanked for an insect that's out of use, and no release is recorded for such a predator.
- No count, release or crop date is entered for a retired or unknown bay, or for a day after today.
- Retiring a bay removes none of its counts or releases, and its counts can't be corrected while it's retired.
- Nobody is given a name that another person has. Which spellings count as the same name is only tested, and two people's names can still look the same (see Limits).

Entering and removing things:
- A new count is accepted exactly when its bay is in use, its day is from 366 days ago to today, and its tallies follow the rules above.
- A grower's release is accepted for the same bays and days, exactly when its predator is in use and the bay's last release is the one that they saw. A grower can always remove a release.
- Those who may correct or remove a count can do so, and only while it's as they saw it. A correction has to follow the rules for tallies, and can only move a count to a bay or a day that a new one could have.
- A grower can set or change a crop's date exactly when a new count could have that bay and day, and the date is as they saw it. That week's Monday is saved. They can clear the date exactly when it's as they saw it.
- A new bay has no crop date, and renaming, retiring or bringing back a bay keeps the one that it has.
- A grower can retire a pest or bring it back exactly when it's as they saw it and one to eight would be in use.
- Counts, releases, settings, ratios, waiting periods and a new pest's predator are saved just as they were sent.
- An edit of a bay, an insect or the settings overwrites nothing that has changed since the grower saw it.
- Saving or removing a count, a release, a bay, a crop date, an insect or the settings changes none of the others. So a crop date loses no count or release, and changes no other bay.
- No other action removes a count or a release. This proof leaves out src/state.stet and src/access.stet, which hold the tables.
- A request to join without an invitation is always refused.

The figures that the server sends, whatever has been saved:
- The overview and the round (this week's list of bays to count) have each bay in use, once and under its own name, with each pest in use. They have no others. A bay's own screen is sent the retired pests too.
- A pest's week in a bay adds up exactly the leaves, pests and predators of that week's counts there that have that pest.
- The overview has each pest's latest 6 counted weeks in the bay's current crop, and a bay's screen the latest 13, 26 or all. They're in order, with none skipped.
- Both have each pest's last two full weeks in that crop, however far back those are, and the days of its last count and its last count in a full week.
- Both have the day of each release of the pest's own predator in that bay, in any crop, and of no other release. The form for a release is given the right bay.
- A bay's screen has its saved crop date, and whether each pest was counted before that. It has every one of those earlier weeks for "All", and otherwise none.
- The round has this week's figures, and the saved minimum of leaves.

The advice that the server sends:
- A pest is advised on its last two full weeks and its latest counted week in the current crop, its own ratio, and its predator's releases and waiting period. Its status, its trend, whether it exceeds the ratio and its days to wait are exactly as NOTES.md says. A retired pest, or one in a retired bay, is marked as retired.
- A bay's status and its most urgent pest are exactly as NOTES.md says. Its recommended predators are those of its recommended pests, each of them once.
- Pests with no predators always exceed the ratio.
- No predator is recommended for a bay during the waiting period after any of its releases there, even one from before the current crop.
- A pest has days to wait exactly while one of those waits runs, whatever its status. That its tab then answers "Yes" is only tested.
- No pest is recommended without counts in two weeks of the current crop, or if none was found in its latest full week.
- A pest in use, in a bay in use, is winning exactly when the current crop has a full week for it no older than last week, it isn't rising, and both its last full week and its latest counted week are within its ratio.
- A bay is winning only if every pest in use is winning there.
- Reporting, correcting or removing a count from before the current crop changes none of that crop's weeks or advice, unless a correction moves the count into the crop.
- A new count that leaves a pest blank never changes that pest's weeks or advice.
- A new count that leaves a pest's week thin never brings about or withdraws that pest's recommendation.

What the page works out:
- The headline is "Yes, everywhere." exactly when there are bays and all are winning, and "It's too soon to say." exactly when every bay is uncounted or needs a count. The numbers in "In 2 of 8 bays." are only tested.
- A fresh count is asked for exactly when NOTES.md says. The requests that are gathered for a bay's card have each pest's, with its name. That the card draws them is only tested.
- The round takes a bay as done exactly when each pest's week is full.

### Where the proofs stop
- They start from who the caller is, whether they're a grower, and what today is. Signing in, who can make someone a grower, and working out today in the greenhouse's time zone are only tested.
- They start from what the page sends, including what it says that the person saw. That the forms send the right things, and all that the page draws, are only tested.
- Something that they call accepted can still be refused by the checks under the next heading, or by the server's limits on callers.
- They end at the server's answer, and don't show that it never panics. Saving to disk and sending the reply are only tested.
- They take Stet's word for its store, including that an index finds the right rows.
- They cover this build's changes, and not what another build saved. Converting an older greenhouse's data is only tested.

## What's checked as it runs
A change that would break one of these is refused. None is proved.
- No bay, pest or predator is given another's name, the time zone is a real one, and only a grower sets someone else's name.
- A new name has something to see, and no hidden character. Which characters those are is tested against Unicode's lists.
- No invitation stays once its known sender is disabled or isn't a grower.
- One to eight pests are in use, and each has a listed predator.
- A count, a release and the limits have numbers in range, such as at least one leaf.

## What's only tested
- Visitors and people who have left are refused, only a grower invites people, disables them or changes their roles, and a worker can't learn anyone's email address.
- An invitation is saved with its sender, a deleted one lets nobody in, and the grower is told whose were deleted. Runs of changes to accounts are compared with a plain model. Invitations with no known sender are tried in an earlier build's store.
- Two people acting at once, lost replies, crashes and restarts. So is changing an account from a screen that's out of date.
- Valid settings, a valid new pest or edit of an insect, and a bay's free name are accepted. A name is saved as it was typed, without the spaces around it.
- A person's free name is accepted, a refused invitation sends no mail, and a grower who's added at startup gets in under a free name.
- A store from before there was a minimum of leaves opens with 10, and people in it who share a name can carry on. So can people, bays and insects whose saved names have a hidden character. A store from before there were lists opens with its pest, predator, limits, counts and releases as the first of each, and with no date for any crop (test/older_greenhouse.py).
- The lists of counts and of releases, the order of the bays, and which people the round names.
- Which bay, day and tallies the count form sends, its buttons for tallying, what it says is missing, and how it follows a change to the lists. So is the predator that the release form starts on, and that a correction stays open through other people's changes.
- All that the page draws, including the charts and their gap where a crop began, the reasons and which release they name, the marks on thin weeks, the predators that the headline names, the pests that the round says lack leaves, and how the strip of bays and eight long names fit a phone. The tests read back figures and positions that were worked out by hand.
- A year of counts of four pests in 40 bays from four people, sent to the built server (test/full_season.py). They go on to correct, move and remove counts while the releases, bays, crops, pests and limits change, and each bay's weeks, advice and lists are compared with a plain model.

Run them all with `stet test --scripts`, which needs Node 22.15 or later, Python 3 and Chromium.

## Finding your way
- share/ has the reasoning, in pooling.stet and advice.stet. lists.stet has the pests and the predators, each of which is known by its place in its list. planting.stet says which crop a day belongs to.
- src/ is the server. state.stet has the rules for saved data, names.stet says which characters a new name may have, and access.stet says who may see and do what. Everyone in the greenhouse shares its records, so no row has a private owner. The tables are private to that module instead, and reading one takes a signed-in user.
- src/progress.stet has the claims about the overview and a bay's screen, and pest_progress.stet those about each pest there. weeks.stet fetches and pools their weeks, in the current crop or before it, and finds the last two full ones, and totals.stet defines the terms that those claims use. A few proofs take a long search, so run `stet prove --thorough` after changing how rows are found, and commit proofs/.
- site/ is the page, which starts in site/src/app.stet. It uses Stet's look, data tables, dialogs, tabs, toasts, tooltips and combobox. Stet has no part for charts, so plot.stet and path_chart.stet draw them. A bay or a predator is picked with a plain select and not the combobox, since those are short lists that are used with one thumb.
- After changing a saved type, run `stet accept`, and commit saved/. src/earlier.stet has the rows of earlier builds, which records.stet converts as they're read.

## Putting it online
Stet's pages are experimental.

For a hosting service, run `stet release --verify --target x86_64-linux-gnu` and then `stet deploy docker`, which adds a Dockerfile and out/backup. Ship everything in out/, and give it these settings. `stet doc DEPLOY BACKUPS` has the rest.
- HOST=0.0.0.0 serves other machines, and PORT is 8080 by default. HOSTS lists the names that people call it by, separated by commas, such as bugs.example.com or a router's nas.lan or nas.fritz.box. The server refuses any other, apart from an address or a local name such as localhost.
- STET_BEHIND_PROXY=https says that a proxy in front of it handles TLS. With no proxy, as on a local network, set it to `none`. Passwords and cookies then travel unencrypted.
- DATA is the folder that it saves in, which has to be on a disk that lasts. After the first start, set DATA_THERE=1, so that it won't start empty if that disk is missing. Back it up with `out/backup --from FOLDER --to NEW_FOLDER`, and never with cp.
- ADMIN_EMAIL and ADMIN_PASSWORD add the first grower. Use an address that's yours, since its mail can reset the password. If no grower can sign in, a new address adds another.
- SMTP is the mail relay's HOST:PORT, and SMTP_LOGIN is user:password@HOST if it needs a login. MAIL_FROM is the sender's address, and SITE_URL is where a mail's links lead.

Take a backup before you upgrade from a build that doesn't save who sent an invitation, since that build refuses what this one has saved. Have people reload any page that they had open.
