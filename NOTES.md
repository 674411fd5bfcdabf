# Notes

## Open questions
None.

## What must always hold
1. The standings at any moment are what I'd get by ranking all the changes up to then afresh, so
   nobody ever ranks above an entrant whose score beats theirs. With rounds, it's all the changes up
   to the last close by then.
2. The order in which I list changes and closes makes no difference, so simultaneous changes never
   make up a lead change.
3. Ties are shared unless I ask otherwise. Tied leaders share the spell, and each gets all of its
   time. If the earliest wins, entrants are only tied if they got their scores at the same moment,
   so drawing level with someone who got there first never takes or shares their place.
4. An entrant's spells never overlap.
5. A moment is recorded only if somebody's place changed then, and every such moment is recorded.
6. The comeback is from a deficit that really stood in my measure, by someone who led later, and
   none was larger.
7. An entrant's count of rounds at a rank is the number of closes at which the standings show them
   there.
8. A score is made from exact sums, or the changes are refused.
9. An option only changes what it's for. A measure never changes a rank, a spell or a lead change.
   Rounds never change the final standings, how ties are settled never changes a score, and neither
   changes a refusal.
10. A sound comparator never causes a panic. Comparing two scores that beat each other always does.
11. A small job never takes a pass over something large. Asking about one moment or rank doesn't
    take one over the whole contest, nor counting an entrant's rounds one over the closes. A round
    without changes doesn't take one over the entrants or the places, nor a newcomer who lands
    behind everyone one over those who are ahead.
12. If my own code can't panic, adding the package doesn't stop me from proving and releasing my
    program, within the limits that README.md gives.

## Other rules
- An entrant has no score, rank or deficit until their first change counts.
- Two scores are the same just when their figures are, whatever the type's own `==` says. That
  decides whether simultaneous sets conflict, and whether a score is new. So an addition that
  `from_figures` caps away doesn't make it new.
- A score has to fit its type only once all of a moment's changes are applied.
- If there are several reasons to refuse the changes, the earliest score that can't be worked out is
  reported, then the first entrant's, and conflicting sets come before a score that doesn't fit.
  Changes after the end are only reported if there's no such score, and then the last is named. Any
  refusal comes before the comparator can cause a panic.
- Entrants who tie are listed in the order of their type's `<`.
- Where ties are shared, drawing level is leading. So it's a lead change, earns time on top and
  completes a comeback. But it isn't going ahead for good.
- The final standings hold after the end, but earn no more time. A rank that's reached at the very
  end makes a spell of no length and counts as a best rank, and the last round counts even if it
  earns no time.
- One who trailed with the same measure as the leader, as on a tiebreak, and then led has come back
  from a deficit of 0.
- Of equal comebacks, the first to be completed is reported, then the first entrant's, and with the
  earliest moment at which the deficit stood.
- With no changes, the rounds are the closes up to the end, and there are none if there's no end.
- Someone who has no changes has finished 0 rounds at every rank. If nobody led, nobody has the most
  rounds on top, and there's no longest run.
- With rounds, the comparator and the measure only see scores that stood at a close. So two that
  beat each other only between closes don't cause a panic.
