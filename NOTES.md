# Notes

## Open questions about the spec
None.

## Rules that must always hold
Who may do what:
- Only people whom a grower has invited can see or change anything.
- Everyone in the greenhouse sees all the bays, counts and releases. Only a grower sees email addresses.
- Only a grower records a release, or removes one.
- Only a grower lists, renames or retires bays, and sets the acceptable ratio, the waiting period and the fewest leaves that a week needs.
- Anyone in the greenhouse can report a count, and only from their own account.
- Only the person who reported a count can correct it. They or a grower can remove it.

What's saved:
- A count has at least one leaf, and no negative numbers.
- No count or release is entered for a day that hasn't come yet.
- Counts and releases are only entered for a bay that's in use, and a bay's history is never lost by retiring it.
- A release is never edited. A wrong one is removed, and recorded again.
- No bay is given another's name, even a retired one's. Case, extra spaces and invisible characters don't make a name different.
- Nobody is given a name that another person has, even one who's only invited or is disabled. People's names are compared as bays' are.
- Nothing is saved twice because a reply was lost, and nobody overwrites or removes something that has changed since they saw it.

What's advised:
- A bay's counts in one week are pooled by leaves examined: all the insects found, over all the leaves. Someone who examined 90 leaves counts nine times as much as someone who examined 10.
- Pests with no predators always exceed the ratio.
- A release is recommended exactly when pests rose between the bay's last two full weeks, they exceed the ratio in the later one, and the bay isn't in a waiting period.
- A bay isn't recommended during the waiting period after any of its releases.
- A new count that leaves its week thin never brings about or withdraws a recommendation.
- A bay is never winning without a full week this week or last, or while its latest counted week exceeds the ratio.

## Other rules that a user would notice
- A week runs from Monday to Sunday. "Today" goes by the greenhouse's time zone, which the grower sets.
- Until the grower changes them, 10 pests per predator are acceptable, the waiting period is 14 days, a week needs 10 leaves, and the time zone is UTC.
- A bay's week is *full* once its pooled leaves reach the grower's minimum, which is from 1 to 1,000, and *thin* until then.
- The advice and its reasons go by a bay's last two full weeks, however old they are and whatever the gap between them. Any increase per leaf is a rise, and a bay with only one full week isn't rising.
- A bay that's exactly at the acceptable ratio doesn't exceed it, and nor does one with no pests.
- The day of a release is the first day of its waiting period. With 14 days, a bay that had a release on March 1 can be recommended again on March 15.
- If a new time zone puts today behind a count or a release, that still counts toward the advice, and such a count is as fresh as one from this week. The round stays on the week that has today in it.
- A new ratio, waiting period or minimum of leaves applies at once, to earlier counts and releases too.
- A bay in use that has counts, and isn't recommended, has the first of these statuses that fits. The overview's cards are in this order too. The first two, like a recommendation, stand however old the counts are.
  - "Waiting after a release", if only the waiting period keeps it from being recommended.
  - "One to watch", if pests are rising or over the ratio, or if its latest counted week is thin and exceeds the ratio. So a bay that's over the ratio but not rising is only one to watch, however long that lasts.
  - "Needs a count", if it has no full week this week or last.
  - "Turning the corner", if its pests have fallen.
  - "Under control".
- The overview's "winning" bays are those that are turning the corner or under control, out of all that are in use. The headline treats a bay that needs a count like one that hasn't been counted yet.
- A bay that has counts is asked for a fresh one if it has none this week or last, or if it's recommended with none since the day of its last release. Counts in a thin week satisfy neither request.
- Thin weeks are saved, pooled, listed and charted like any other, and are marked as thin in the table and on the chart.
- While this week has counts but is thin, the bay's card, its screen and the round show how far it has got, as in "6 of 10 leaves". The round counts a bay as done only when its week is full.
- The overview's strip shows each bay's name whole. On a phone it takes at most a quarter of the screen's height, and scrolls.
- The overview charts a bay's last 6 counted weeks, and its own screen the last 13, 26 or all. Each chart has its own scale.
- The grower can record a release that wasn't recommended, even during a waiting period. Removing a release ends its waiting period.
- A count or a release can be entered up to a year late. An earlier date is taken for a slip.
- One person's several counts of a bay in a week are pooled too, and there's no limit on how many they report.
- A count has one pest and one predator, for now. The grower can name the two insects.
- A bay is retired and never deleted. A retired bay is left off the overview, isn't recommended, and can be brought back. Its counts can't be corrected meanwhile, though a count or a release can still be removed.
- A bay's Count button chooses the bay for one count. After each save, the form asks for the bay again.
- A tally's + and − buttons do nothing while its field has something other than a valid number.
- A count that has been begun keeps the day that it was begun on. The form warns whenever its day is before today.
- Inviting someone again before they've accepted replaces their name, their role and their link. It may keep the name that they have.
- People who already share a name keep it, exactly as it's written, and can carry on working.
- A grower who's added at startup is called "Grower", or else the first of "Grower 2", "Grower 3" and so on that's free.
- Letters that only look alike, such as a Latin and a Cyrillic a, make different names.
- There may be several growers, and any of them can make someone else one.
