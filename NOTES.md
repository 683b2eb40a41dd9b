# Notes

## Open questions about the spec
The first five each allow a harm, so settle them before the app goes live.
- **Should a bay that nobody counts still be winning?** It is. One that was last counted 357 days ago stays green, and can make the headline "Yes, everywhere." Only its own card and screen ask for a fresh count. It could stop counting as winning whenever they do.
- **How many leaves does a week need?** One. After a week of 900 pests and no predators, one clean leaf on Monday withdraws the recommendation and calls the bay "turning the corner". The grower could set a minimum, and the advice would go by earlier weeks until that's reached.
- **Should a bad infestation that isn't growing get a release?** It doesn't, since the brief says "rising". A bay that stays at 50 pests a leaf with no predators is only "one to watch". It could be recommended after two weeks over the ratio.
- **May two people have the same name?** They may, and anyone can change theirs. So a worker can have their counts shown as a colleague's, or as "Grower". A name that's in use could be refused, or only a grower could set names.
- **Should there be a limit on one person's counts?** There's none. A worker with a script can save 50,000 in a minute, which makes that bay's screen a download of tens of megabytes. A grower can disable them, but can only remove counts one at a time. A limit for each person, bay and week would slow that, but could refuse someone who reports every leaf separately.
- **Is there one kind of pest, and one of predator?** The brief has one ratio and one chart, so a count has one number for each. The grower can name the two insects.
- **Rising since when?** A bay's latest counted week is compared with the counted week before it, even if weeks were skipped between them. Any increase per leaf is a rise. A bay with only one counted week isn't rising, so it's flagged to watch but not recommended.
- **Do old counts still earn a recommendation?** They do, since a bay in trouble shouldn't drop off the list because nobody went to look. The app says when the counts are old, or are from before the last release, and asks for a fresh one.
- **Can there be more than one grower?** Yes. A grower can make someone else a grower, to cover a holiday.

## Rules that must always hold
Who may do what:
- Only people whom a grower has invited can see or change anything.
- Everyone in the greenhouse sees all the bays, counts and releases. Only a grower sees email addresses.
- Only a grower records a release, or removes one.
- Only a grower lists, renames or retires bays, and sets the acceptable ratio and the waiting period.
- Anyone in the greenhouse can report a count, and only from their own account.
- Only the person who reported a count can correct it. They or a grower can remove it.

What's saved:
- A count has at least one leaf, and no negative numbers.
- No count or release is entered for a day that hasn't come yet.
- Counts and releases are only entered for a bay that's in use, and a bay's history is never lost by retiring it.
- A release is never edited. A wrong one is removed, and recorded again.
- No bay is given another's name, even a retired one's. Case, extra spaces and invisible characters don't make a name different.
- Nothing is saved twice because a reply was lost, and nobody overwrites or removes something that has changed since they saw it.

What's advised:
- A bay's counts in one week are pooled by leaves examined: all the insects found, over all the leaves. Someone who examined 90 leaves counts nine times as much as someone who examined 10.
- Pests with no predators always exceed the ratio.
- A release is recommended exactly when pests are rising, they exceed the ratio, and the bay isn't in a waiting period.
- A bay isn't recommended during the waiting period after any of its releases.

## Other rules that a user would notice
- A week runs from Monday to Sunday. "Today" goes by the greenhouse's time zone, which the grower sets.
- Until the grower changes them, 10 pests per predator are acceptable, the waiting period is 14 days, and the time zone is UTC.
- A bay that's exactly at the acceptable ratio doesn't exceed it, and nor does one with no pests.
- The day of a release is the first day of its waiting period. With 14 days, a bay that had a release on March 1 can be recommended again on March 15.
- If a new time zone puts today behind a count or a release, that still counts toward the advice. The round stays on the week that has today in it.
- A new ratio or waiting period applies at once, to earlier counts and releases too.
- A bay is "turning the corner" when its pests have fallen and it's within the ratio. It's "one to watch" when pests are rising or over the ratio, but not both. It's "waiting after a release" when only the waiting period keeps it from being recommended. Otherwise, within the ratio, it's "under control".
- The overview's "winning" bays are those that are turning the corner or under control, out of all that are in use.
- A bay is asked for a fresh count if it has none this week or last, or if it's recommended with none since the day of its last release.
- The overview charts a bay's last 6 counted weeks, and its own screen the last 13, 26 or all. Each chart has its own scale.
- The grower can record a release that wasn't recommended, even during a waiting period. Removing a release ends its waiting period.
- A count or a release can be entered up to a year late. An earlier date is taken for a slip.
- One person's several counts of a bay in a week are pooled too.
- A bay is retired and never deleted. A retired bay is left off the overview, isn't recommended, and can be brought back. Its counts can't be corrected meanwhile, though a count or a release can still be removed.
- A bay's Count button chooses the bay for one count. After each save, the form asks for the bay again.
- A tally's + and − buttons do nothing while its field has something other than a valid number.
- A count that has been begun keeps the day that it was begun on. The form warns whenever its day is before today.
- Inviting someone again before they've accepted replaces their name, their role and their link.
