# Are the Good Bugs Winning?

This is a web app for a greenhouse that fights pests by releasing insects that eat them. Workers examine a few leaves in a bay, and report how many pests and predators they found. The app pools each week's counts, from Monday to Sunday, and charts each bay's path. It shows which bays are turning the corner, and recommends a release where pests are rising and predators are too few. The grower lists the bays and the insects, sets the limits, and records each release. NOTES.md has the rules in detail.

## Trying it
Start the server in this folder. It saves its data in data/, and this example needs a new greenhouse, so begin with no such folder.

    ADMIN_EMAIL=you@example.com ADMIN_PASSWORD=a-long-password stet run

A new greenhouse has one pest called "Pests", which is eaten by "Predators". Up to 10 pests per predator are acceptable, a release has a waiting period of 14 days, and a week needs 10 leaves.

1. Open http://127.0.0.1:8080, and sign in with that address and password. You're the grower.
2. Open **Settings**, type `North` in the field under Bays, and press **Add bay**.
3. Open **Count**, choose North, and set the day back by seven days. Enter 50 leaves, 20 pests and 1 predator, and press **Save count**.
4. The form goes back to today. Choose North again, enter 50 leaves, 60 pests and 2 predators, and press **Save count**.
5. Open **Bays**. The overview says "A release of Predators is recommended in North.", and North's card says "Pests rose from 0.40 to 1.20 per leaf."
6. Press **Record a release** on that card, enter 500 as the predators released, and press **Save release**. The overview now says "No release is recommended.", and North is "Waiting after a release".

For a real greenhouse, list your own pests and choose your time zone under Settings. Then invite the workers under People, since nobody can join uninvited. `stet run` prints the mail that it would send. There may be several growers, and any of them can promote, demote or disable anyone else. When a bay is replanted, say on its own screen when the crop began, and its advice starts afresh.

## What's proved
`stet prove` shows that the four rules of the brief, SPEC.md, hold for all inputs:
1. Only a grower records a release, or removes one.
2. Counts in one week are pooled by leaves examined. A pest's week in a bay adds up exactly the leaves, pests and predators of the counts that looked for that pest, and a rise goes by pests per leaf.
3. A week that has pests and no predators exceeds the ratio, whatever that is.
4. A predator isn't recommended for a bay during the waiting period after any of its releases there, even one from an earlier crop. A different predator still can be.

It also shows these:
- Only a grower changes the bays, the crop dates, the insects or the settings. Only its author reports or corrects a count, and only they or a grower remove it. A request to join is always refused.
- No bay or insect is deleted, no release is edited, and no count, release or crop date is entered for a future day or a retired bay.
- A count, a release or a crop date is accepted exactly when its rules allow, and saving one changes none of the others. An edit of a count, a bay, an insect or the settings overwrites nothing that has changed since it was seen.
- Nobody is given a name that another person has. Which spellings are the same name is only tested.
- The overview has each bay in use. The weeks, statuses and recommendations that the server sends for it, and for a bay's own screen, follow from the saved records as NOTES.md says.
- A bay is only winning if every pest in use is within its ratio there, and has had enough leaves counted this week or last.
- A count from before the current crop changes none of that crop's advice. A new count that leaves a pest blank, or leaves its week short of leaves, neither brings about nor withdraws that pest's recommendation.
- The page works out correctly when the headline is "Yes, everywhere." or "It's too soon to say.", when to ask for a fresh count, and when a bay is done for the week.

The proofs take as given who the caller is, whether they're a grower, what today is, and what the page sent. They trust Stet's store, and they cover this build's changes but not what an earlier build saved. They don't show that the server never panics. What they call accepted can still be refused by the checks below, or by the server's limits on callers.

## What's only tested
The server checks these rules on every change, and refuses one that would break them, but they aren't proved:
- No bay, pest or predator is given another's name, a new name has something to see and no hidden character, and only a grower sets someone else's name.
- No invitation stays once its known sender is disabled or isn't a grower.
- The time zone is a real one, one to eight pests are in use, and each number is in its range.

The rest is covered by tests alone:
- They cover signing in, invitations, roles, keeping visitors out, and keeping email addresses from workers.
- They cover what the forms send and all that the page draws, including the charts, the reasons and the lists of counts and releases.
- They check that a free name is accepted. A bay's or an insect's name is saved without the spaces around it, and a person's name keeps them.
- They cover time zones, people acting at once, lost replies, crashes, and opening the greenhouses that earlier builds saved.
- test/full_season.py sends the built server a year of counts for 40 bays, and compares its answers with a plain model.

Run them all with `stet test --scripts`, which needs Node 22.15 or later, Python 3 and Chromium.

## Limits
- A crop begins on the Monday of its week, so a bay that's replanted midweek takes in that week's earlier counts, and nothing warns of it. If the old plants had 18 pests per leaf on that Monday and the new ones have 4 a week later, the bay can be "Turning the corner". To leave that whole week out, change the date to the next Monday once that has come.
- A release from before a pest's first counted week is listed, but has no mark on the chart.
- Disabling a grower, or making them a worker, deletes only those of their invitations that nobody has accepted. Accepted accounts stay, even a second one of their own, so look through People afterwards.
- Whoever last invited someone is that invitation's sender, so it goes or stays with them.
- An invitation from a build that didn't save senders works until any grower is next disabled or made a worker, and is deleted then. That's so even if its sender was disabled before the upgrade, so delete any that you don't trust.
- A new name is refused if it has nothing to see, or has a hidden character such as U+2800. One that's already saved may be kept exactly as it is, and works as before, so it can still look like another or be shared by two people.
- Letters that only look alike, such as a Latin and a Cyrillic a, still make different names.

## Finding your way
- share/ has the reasoning that both sides use, mainly in pooling.stet and advice.stet.
- src/ is the server. state.stet has the tables, rules.stet the rules for each of them, access.stet who may see and do what, and names.stet how anything gets a name. Everyone in the greenhouse shares its records, so no row has a private owner. The tables are private to their module instead, and reading them takes a signed-in user.
- src/progress.stet works out the overview and a bay's screen, with pest_progress.stet and weeks.stet. To judge what's claimed of those, read pest_claims.stet and totals.stet too. You needn't read src/lemmas/, which has only steps for the prover.
- site/ is the page, which starts in site/src/app.stet. It uses Stet's look, data tables, dialogs, tabs, toasts, tooltips and combobox. Stet has no part for charts, so plot.stet and path_chart.stet draw them. A bay or a predator is picked with a plain select and not the combobox, since those are short lists that are used with one thumb.
- Tests sit beside the code, and the helpers that they share are in src/helpers/. The scripts in test/ share client.py.
- A few proofs take a long search, so run `stet prove --thorough` after changing how rows are found, and commit proofs/. After changing a saved type, run `stet accept`, and commit saved/. src/earlier.stet has the rows of earlier builds, which records.stet converts as they're read.

## Putting it online
Stet's pages are experimental.

For a hosting service, run `stet release --verify --target x86_64-linux-gnu` and then `stet deploy docker`, which adds a Dockerfile and out/backup. Ship everything in out/, and give it these settings. `stet doc DEPLOY BACKUPS` has the rest.
- HOST=0.0.0.0 serves other machines, and PORT is 8080 by default. HOSTS lists the names that people call it by, separated by commas, such as bugs.example.com or a router's nas.lan or nas.fritz.box. The server refuses any other, apart from an address or a local name such as localhost.
- STET_BEHIND_PROXY=https says that a proxy in front of it handles TLS. With no proxy, as on a local network, set it to `none`. Passwords and cookies then travel unencrypted.
- DATA is the folder that it saves in, which has to be on a disk that lasts. After the first start, set DATA_THERE=1, so that it won't start empty if that disk is missing. Back it up with `out/backup --from FOLDER --to NEW_FOLDER`, and never with cp.
- ADMIN_EMAIL and ADMIN_PASSWORD add the first grower. Use an address that's yours, since its mail can reset the password. If no grower can sign in, a new address adds another.
- SMTP is the mail relay's HOST:PORT, and SMTP_LOGIN is user:password@HOST if it needs a login. MAIL_FROM is the sender's address, and SITE_URL is where a mail's links lead.

Take a backup before you upgrade from a build that doesn't save who sent an invitation, since that build refuses what this one has saved. Have people reload any page that they had open.
