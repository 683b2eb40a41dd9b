# Are the Good Bugs Winning?

A web app for a greenhouse that fights pests with predators. Workers count both on a few leaves, and the app pools each bay's week, plots its path on a chart of pests against predators, and shows which bays are turning the corner and which need a release. The grower lists the bays, sets the limits and records each release. NOTES.md has the rules in full.

    ADMIN_EMAIL=you@example.com ADMIN_PASSWORD=a-long-password stet run

Open http://127.0.0.1:8080 and sign in with those, as the grower. List the bays and choose your time zone under Settings, and then invite the workers under People. Nobody can join uninvited, and `stet run` prints the mail that it would send. Any grower can demote or disable another.

## What's proved
`stet prove` shows these for every mutation, including any that's added later:
- Only a grower records or removes a release, changes a bay, or changes the settings. No bay is ever deleted.
- A count is only reported or corrected in its author's own name, and only they or a grower can remove it.
- No count or release is entered for a retired or unknown bay, or for a day after today. Working out today in the greenhouse's time zone is only tested.

It shows these for any counts, releases and limits:
- Each pooled week has exactly the leaves, pests and predators of that week's counts. No count is left out, and the weeks are in order.
- A release is recommended exactly when pests per leaf rose between the last two counted weeks, the latest is over the ratio, and every release is at least a waiting period old.
- A bay is called "turning the corner" exactly when pests per leaf fell and the latest week is within the ratio.
- Pests with no predators always exceed the ratio, and such a bay is never called winning. A bay whose latest week has no pests is never recommended.

Those four are about the functions in share/. Finding a bay's counts and releases to give them, and leaving out retired bays, is only tested.

## What's only tested
- Visitors and people who have left are refused, and a worker can't learn anyone's email address.
- Screens that are out of date, two people acting at once, lost replies, crashes and restarts.
- All that the page shows, including the charts. The tests read back figures and positions that were worked out by hand.
- A year of counts for 40 bays, sent to the built server and compared with a plain model (test/full_season.py).

Run them all with `stet test --scripts`, which needs Node 22.15 or later, Python 3 and Chromium.

## Finding your way
- share/ has the reasoning, in pooling.stet and advice.stet.
- src/ is the server. state.stet has the rules for saved data, and access.stet says who may see and do what. Everyone in the greenhouse shares its records, so no row has a private owner. The tables are private to that module instead, and reading one takes a signed-in user.
- site/ is the page, which starts in site/src/app.stet. It uses Stet's look, data tables, dialogs, tabs, toasts, tooltips and combobox. Stet has no part for charts, so plot.stet and path_chart.stet draw them. The bay is picked with a plain select and not the combobox, since it's a short list that's used with one thumb.
- After changing a saved type, run `stet accept`, and commit saved/.

## Putting it online
Stet's pages are experimental.

For a hosting service, run `stet release --verify --target x86_64-linux-gnu` and then `stet deploy docker`, which adds a Dockerfile and out/backup. Ship everything in out/, and give it these settings. `stet doc DEPLOY BACKUPS` has the rest.
- HOST=0.0.0.0 serves other machines, and PORT is 8080 by default. HOSTS lists the names that people call it by, separated by commas, such as bugs.example.com or a router's nas.lan or nas.fritz.box. The server refuses any other, apart from an address or a local name such as localhost.
- STET_BEHIND_PROXY=https says that a proxy in front of it handles TLS. With no proxy, as on a local network, set it to `none`. Passwords and cookies then travel unencrypted.
- DATA is the folder that it saves in, which has to be on a disk that lasts. After the first start, set DATA_THERE=1, so that it won't start empty if that disk is missing. Back it up with `out/backup --from FOLDER --to NEW_FOLDER`, and never with cp.
- ADMIN_EMAIL and ADMIN_PASSWORD add the first grower. Use an address that's yours, since its mail can reset the password. If no grower can sign in, a new address adds another.
- SMTP is the mail relay's HOST:PORT, and SMTP_LOGIN is user:password@HOST if it needs a login. MAIL_FROM is the sender's address, and SITE_URL is where a mail's links lead.
