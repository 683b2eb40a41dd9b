# Notes

## Rules that must always hold
### Who may do what
- Only people whom a grower has invited can see or change anything. They all see every bay, count and release, but only a grower sees email addresses.
- Once a grower is disabled or made a worker, no invitation that they sent lets anyone new in.
- Only a grower records or removes a release, or changes the bays, their crop dates, the pests, the predators or the settings.
- Anyone can report a count, but only from their own account. Only its author can correct it, and only they or a grower can remove it.

### What's saved
- One to eight pests are in use, and a predator is in use while one of its pests is. A pest keeps the predator that it was added with.
- No bay, pest or predator is ever deleted, and retiring a bay loses none of its history.
- A count has at least one leaf, at least one pest and no negative numbers. Each pest in it has its predator's number, and each predator has one of its pests.
- A tally is only entered or changed for an insect that's in use, and a release is only recorded for a predator that's in use.
- A count, a release or a crop date is only entered for a bay that's in use, and never for a day that hasn't come yet.
- A bay has at most one crop date, which is the Monday on which its current crop began. Setting, changing or clearing it loses no count or release, and changes no other bay.
- A release is never edited. A wrong one is removed, and recorded again.
- No person, bay, pest or predator is given the name of another of its kind, even one that's retired, disabled or only invited. Case, extra spaces and invisible characters don't make a name different. The invisible ones are Unicode's default ignorable characters and U+FFF9 to U+FFFC.
- A new name has something to see, and no hidden character. The hidden ones are U+2800, the control characters other than white space, and the marks that set the direction of text (Unicode's Bidi_Control).
- Nothing is saved twice because a reply was lost, and nobody overwrites or removes something that has changed since they saw it.

### What's advised
- A pest's week in a bay pools just the counts that have that pest, by leaves examined: all the insects found, over all the leaves. A shared predator counts in full for each of its pests.
- Pests with no predators always exceed the ratio.
- A count from before a bay's current crop never affects its advice. If the bay has no crop date, all its counts are in its current crop.
- A predator is recommended for a bay exactly when one of its pests in use rose between that pest's last two full weeks in the current crop, it exceeds its ratio in the later one, and the predator isn't in a waiting period there.
- Each release starts its predator's waiting period in its bay, and a new crop doesn't end that. The bay's screen never denies a waiting period that's running.
- A new count that leaves a pest blank never changes that pest's weeks or advice. One that leaves its week thin never brings about or withdraws its recommendation.
- A pest is never winning in a bay without a full week this week or last, or while its latest counted week exceeds its ratio. A bay is winning only if every pest in use is winning there.
- Whenever a pest is asked for a fresh count, its bay's card says so.

## Other rules that a user would notice
### People and names
- Inviting someone again before they've accepted replaces their name, their role and their link. An invitation's link lasts a week.
- The invitations that go with a grower include expired and disabled ones, and their names and addresses become free. A notice says whose they were, and stays until it's dismissed. Enabling or promoting the grower brings none back.
- Someone who's only invited as a grower doesn't count as "any grower", so disabling them or making them a worker deletes no invitation, not even one with no known sender.
- A grower who's added at startup is called "Grower", or else the first of "Grower 2", "Grower 3" and so on that's free.
- A name that's refused for a hidden character is told that character's code.

### Bays, insects and settings
- Each pest has its own ratio, and each predator its own waiting period. The minimum of leaves is shared, and is from 1 to 1,000. A change to any of them applies at once, to earlier counts and releases too.
- Pests and predators are listed in the order that they were added. A predator is added along with its first pest, and a new pest may take one that's no longer in use.
- A greenhouse from before there were lists has its pest and predator as the first of each. One whose name has nothing to see is called "Pests" or "Predators".
- A retired pest gets no advice, and has no say in a bay's status or in the round. The screen of each bay where it was counted, in any crop, still offers its chart and weeks.
- A retired bay is left off the overview, gets no advice, and can be brought back. Its counts can't be corrected meanwhile, though a count, a release or its crop date can still be removed.
- For a crop date, the grower picks any day that a new count could have. Its week's Monday is saved, even if that's over a year ago, and everyone sees it on the bay's screen. It bears only on the bay's advice, reasons, card, charts and lists of weeks and counts.

### Counts and releases
- "Today" goes by the greenhouse's time zone, which is UTC until the grower sets it. If a new zone puts today behind a count or a release, that still counts toward the advice, and such a count is as fresh as one from this week. The round stays on the week that has today in it.
- A count or a release can be entered up to a year late. An earlier date is taken for a slip.
- One person may report any number of counts of a bay in a week, and all of them are pooled.
- A blank tally means "not looked for", and 0 means "none found". A tally's + and − buttons do nothing while its field has something other than a valid number.
- A bay's Count button chooses the bay for one count. After each save, the form asks for the bay again.
- A count that has been begun keeps the day that it was begun on. The form warns whenever its day is before today.
- If an insect goes out of use while a form has a new number for it, its field stays until that's taken back, and the form is refused meanwhile.
- A correction can fill a tally or blank it. In a count that has a retired pest, it can still change the bay, the day, the leaves and the tally of a shared predator that's in use, and those apply to the retired pest too.
- A correction stays open with what was typed until its author saves or cancels it, whatever else changes, and it never opens by itself. If its count is removed meanwhile, saving is refused and says so.
- The grower can record a release that wasn't recommended, even during a waiting period. The form starts on the recommended predator if there's just one, or on the only one in use. Otherwise the grower has to choose. The choice doesn't follow advice that changes while the form is open.

### Advice
- A pest's week in a bay is *full* once its pooled leaves reach the minimum, and *thin* until then. The advice and its reasons go by the last two full weeks, however old they are and whatever the gap between them.
- Any increase per leaf is a rise, and a pest with only one full week isn't rising. A week that's exactly at the ratio doesn't exceed it, and nor does one with no pests.
- A waiting period begins on the day of the release, so with 14 days, a predator that was released on March 1 can be recommended again on March 15. It covers all of that predator's pests and no others, and removing the release ends it. While it runs, each such pest's tab answers "Yes" and names the release and the wait's end, even if the pest is uncounted or retired, and the card names them for the pest that it charts. Afterwards, a release from before the crop is left out of the reasons.
- A pest in use that has counts in a bay's current crop, and isn't recommended there, has the first of these statuses that fits. The overview's cards are in this order too. The first two, like a recommendation, stand however old the counts are. The last two are *winning*.
  - "Waiting after a release", if only the waiting period keeps it from being recommended.
  - "One to watch", if it's rising or over its ratio, or if its latest counted week is thin and exceeds the ratio.
  - "Needs a count", if it has no full week this week or last.
  - "Turning the corner", if it has fallen.
  - "Under control".
- A bay in use has the most urgent status of the pests in use. It's "Not counted yet" only if none of them has been counted in its current crop, and otherwise an uncounted pest weighs as "Needs a count".
- A pest that has counts in a bay's current crop is asked for a fresh one if it has none this week or last, or if it's recommended with none since the day of its predator's last release there. Counts in a thin week satisfy neither request.

### Screens
- The headline says how many of the bays in use are winning, and treats a bay that needs a count like one that hasn't been counted yet. It has a sentence for each recommended predator, which names its bays.
- The overview's strip shows each bay's name whole. On a phone it takes at most a quarter of the screen's height, and scrolls.
- A bay's card charts its most urgent pest, or the first listed in a tie, and gives that pest's reasons. Its screen shows that pest too, until another is chosen.
- A thin week is marked in the table and on the chart. While this week has counts of a pest but is thin, the bay's card, its screen and the round show how far it has got, as in "6 of 10 leaves". A card gives that, and the request for a fresh count, for every pest in use, on lines that begin with the pests' names.
- The round, which is this week's list of bays to count, has a bay as done only when this week is full for every pest in use. If there are several, it names those that still lack leaves.
- The overview charts a pest's last 6 counted weeks, and a bay's own screen the last 13, 26 or all. That screen lists the counts of each week that's on any of its charts. Each chart has its own scale, and marks only its own predator's releases.
- Only "All" goes back past the beginning of the current crop. Its path isn't joined from the earlier weeks to the current crop's, and a release in the current crop is never marked on an earlier week.
