# Notes

## Open questions about the spec
- Is someone who's only invited as a grower "any grower", whose removal deletes the invitations with no known sender? For now they aren't, since they can't have sent one. Otherwise, changing the role on such an invitation would delete it.

## Rules that must always hold
Who may do what:
- Only people whom a grower has invited can see or change anything.
- Once a grower is disabled or made a worker, no invitation that they sent lets anyone new in.
- Everyone in the greenhouse sees all the bays, counts and releases. Only a grower sees email addresses.
- Only a grower records a release, or removes one.
- Only a grower lists, renames or retires bays and pests, renames predators, and sets the acceptable ratios, the waiting periods and the fewest leaves that a week needs.
- Only a grower sets, changes or clears the beginning of a crop.
- Anyone in the greenhouse can report a count, and only from their own account.
- Only the person who reported a count can correct it. They or a grower can remove it.

What's saved:
- One to eight pests are in use. A pest keeps the predator that it was added with, and no pest or predator is ever deleted.
- A count has at least one leaf, and no negative numbers.
- A count has at least one pest. Each pest in it has its predator's number, and each predator has one of its pests.
- A tally is only entered or changed for an insect that's in use, and a release is only recorded for a predator that's in use. A predator is in use while one of its pests is.
- No count or release is entered for a day that hasn't come yet.
- Counts and releases are only entered for a bay that's in use, and a bay's history is never lost by retiring it.
- A bay has at most one date on which its current crop began, and that's a Monday. It's only set or changed in a bay that's in use, and never to a day that hasn't come yet.
- Setting, changing or clearing that date loses no count or release, and changes no other bay.
- A release is never edited. A wrong one is removed, and recorded again.
- No bay is given another's name, even a retired one's. Case, extra spaces and invisible characters don't make a name different. The same goes for two pests, and for two predators.
- Nobody is given a name that another person has, even one who's only invited or is disabled. People's names are compared as bays' are.
- A new name for a person, a bay, a pest or a predator has something to see. It has no U+2800, no control character other than white space, and no mark that sets the direction of text (Unicode's Bidi_Control).
- Nothing is saved twice because a reply was lost, and nobody overwrites or removes something that has changed since they saw it.

What's advised:
- Each pest has its own weeks in a bay, from just the counts that have that pest. A shared predator counts in full for each of its pests.
- A pest's counts in one week are pooled by leaves examined: all the insects found, over all the leaves. Someone who examined 90 leaves counts nine times as much as someone who examined 10.
- Pests with no predators always exceed the ratio.
- A count from before a bay's current crop never affects its advice. If the bay has no date, all its counts are in its current crop.
- A predator is recommended for a bay exactly when one of its pests in use rose between that pest's last two full weeks in the current crop, it exceeds its ratio in the later one, and the predator isn't in a waiting period there.
- A predator isn't recommended for a bay during the waiting period after any of its releases there, even one from before the current crop.
- A bay's screen never denies a waiting period that's running.
- A new count that leaves a pest blank never changes that pest's weeks or advice.
- A new count that leaves a pest's week thin never brings about or withdraws that pest's recommendation.
- A pest is never winning in a bay without a full week this week or last, or while its latest counted week exceeds its ratio.
- A bay is winning only if every pest in use is winning there.
- Whenever a pest is asked for a fresh count, its bay's card says so.

## Other rules that a user would notice
- A week runs from Monday to Sunday. "Today" goes by the greenhouse's time zone, which the grower sets.
- A new greenhouse has one pest called "Pests" with a ratio of 10, eaten by "Predators" with a waiting period of 14 days. A week needs 10 leaves, and the time zone is UTC.
- A greenhouse from before there were lists has its pest and predator as the first of each, with its limits, counts and releases. One whose name has nothing to see is called "Pests" or "Predators".
- Each pest has its own acceptable ratio, and each predator its own waiting period. The minimum of leaves is shared.
- Pests and predators are listed in the order that they were added. A predator is added along with its first pest, and a new pest may take one that's no longer in use. A pest and a predator may have the same name.
- A retired pest gets no advice, and has no say in a bay's status or in the round. The screen of each bay where it was counted, in any crop, still offers its chart and weeks.
- A correction can't change a retired pest's figures. It can still change the count's bay, day and leaves, and the tally of a shared predator that's in use, and those apply to the retired pest too.
- A blank tally means "not looked for", and 0 means "none found". A correction can fill a tally or blank it.
- A correction stays open with what was typed until its author saves or cancels it, whatever happens to the pests, the crop or the list that it was opened from. It never opens by itself. If its count is removed meanwhile, saving is refused and says so.
- If an insect goes out of use while a form has a new number for it, its field stays until that's taken back, and the form is refused meanwhile.
- A pest's week in a bay is *full* once its pooled leaves reach the grower's minimum, which is from 1 to 1,000, and *thin* until then.
- A bay starts with no date for its crop. The grower picks any day that a new count could have, and the crop begins on the Monday of that week, even if that's over a year ago. Everyone sees that Monday on the bay's screen. It outlasts renaming the bay, retiring it and bringing it back. A retired bay's date may be cleared.
- A bay's statuses, reasons, recommendations and card go only by what's dated in its current crop, but for the waiting period above. The lists of releases, the round and the release form's note of the last release take no notice of crops.
- The advice and its reasons go by a pest's last two full weeks in the bay's current crop, however old they are and whatever the gap between them. Any increase per leaf is a rise, and a pest with only one full week isn't rising.
- A week that's exactly at the acceptable ratio doesn't exceed it, and nor does one with no pests.
- A release starts its predator's waiting period in its bay, for all of that predator's pests and no others. Its day is the first of that period. With 14 days, a predator that was released on March 1 can be recommended again on March 15.
- A new crop doesn't end an earlier release's wait. While a wait runs, the pest's tab answers "Yes" and names the release and the wait's end, whatever the release's crop, and even if the pest is uncounted or retired. The card names them for the pest that it charts. Afterwards, a release from before the crop is left out of the reasons.
- If a new time zone puts today behind a count or a release, that still counts toward the advice, and such a count is as fresh as one from this week. The round stays on the week that has today in it.
- A new ratio, waiting period or minimum of leaves applies at once, to earlier counts and releases too.
- A pest in use that has counts in a bay's current crop, and isn't recommended there, has the first of these statuses that fits. The overview's cards are in this order too. The first two, like a recommendation, stand however old the counts are.
  - "Waiting after a release", if only the waiting period keeps it from being recommended.
  - "One to watch", if it's rising or over its ratio, or if its latest counted week is thin and exceeds the ratio. So a pest that's over the ratio but not rising is only one to watch, however long that lasts.
  - "Needs a count", if it has no full week this week or last.
  - "Turning the corner", if it has fallen.
  - "Under control".
- A bay in use has the most urgent status of the pests in use. It's "Not counted yet" only if none of them has been counted in its current crop, and otherwise an uncounted pest weighs as "Needs a count".
- A bay's card charts its most urgent pest by that weighing, or the first listed in a tie, and gives that pest's reasons. Its screen shows that pest too, until another is chosen.
- A card gives the request for a fresh count, and this week's "6 of 10 leaves", of every pest in use that has one. Each line begins with the names of the pests that it's about.
- The headline has a sentence for each recommended predator, which names its bays.
- The release form starts on the recommended predator if there's just one, or on the only one in use. Otherwise the grower has to choose. The choice doesn't follow advice that changes while the form is open.
- The overview's "winning" bays are those that are turning the corner or under control, out of all that are in use. The headline treats a bay that needs a count like one that hasn't been counted yet.
- A pest that has counts in a bay's current crop is asked for a fresh one if it has none this week or last, or if it's recommended with none since the day of its predator's last release there. Counts in a thin week satisfy neither request.
- Thin weeks are saved, pooled, listed and charted like any other, and are marked as thin in the table and on the chart.
- While a pest's week has counts but is thin, the bay's card, its screen and the round show how far it has got, as in "6 of 10 leaves". The round counts a bay as done only when this week is full for every pest in use. If there are several, it names those that still lack leaves.
- The overview's strip shows each bay's name whole. On a phone it takes at most a quarter of the screen's height, and scrolls.
- The overview charts a pest's last 6 counted weeks, and a bay's own screen the last 13, 26 or all. That screen lists the counts of each week that's on any of its charts. Each chart has its own scale, and marks only its own predator's releases.
- Only "All" goes back past the beginning of the current crop. Its path isn't joined from the earlier weeks to the current crop's, and a release in the current crop is never marked on an earlier week. The advice is the same whichever is chosen.
- The grower can record a release that wasn't recommended, even during a waiting period. Removing a release ends its waiting period.
- A count or a release can be entered up to a year late. An earlier date is taken for a slip. Counts from before the current crop can be reported, corrected and removed like any other.
- One person's several counts of a bay in a week are pooled too, and there's no limit on how many they report.
- A bay is retired and never deleted. A retired bay is left off the overview, isn't recommended, and can be brought back. Its counts can't be corrected meanwhile, though a count or a release can still be removed.
- A bay's Count button chooses the bay for one count. After each save, the form asks for the bay again.
- A tally's + and − buttons do nothing while its field has something other than a valid number.
- A count that has been begun keeps the day that it was begun on. The form warns whenever its day is before today.
- Inviting someone again before they've accepted replaces their name, their role, their link and their sender. It may keep the name that they have.
- Disabling a grower, or making them a worker, deletes the unaccepted invitations that they sent, even expired or disabled ones, and frees those names and addresses. A notice says whose they were, and stays until it's dismissed. Enabling or promoting the grower brings none back.
- People who already share a name keep it, exactly as it's written, and can carry on working.
- A grower who's added at startup is called "Grower", or else the first of "Grower 2", "Grower 3" and so on that's free.
- The invisible characters, which a name may have but which don't make it different or count as something to see, are Unicode's default ignorable ones and U+FFF9 to U+FFFC. A name that's refused for a hidden character is told that character's code.
- There may be several growers, and any of them can make someone else one.
