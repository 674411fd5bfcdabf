# Notes

## Open questions
None.

## What must always hold
1. The standings at any moment are what I'd get by ranking all the changes up to then afresh. With
   rounds, it's all the changes up to the last close by then.
2. The order in which I list changes and closes makes no difference, so simultaneous changes never
   make up a lead change.
3. Tied leaders share the spell, and each gets all of its time. If the earliest wins a tie, entrants
   are only tied if they got their scores at the same moment.
4. An entrant's spells never overlap.
5. A moment is recorded only if somebody's place changed then, and every such moment is recorded.
6. The comeback is from a deficit that really stood in my measure, by someone who led later, and
   none was larger.
7. A score is made from exact sums, or the changes are refused.
8. Asking about one moment or rank doesn't take a pass over the whole contest.
9. A sound comparator never causes a panic. Comparing two scores that beat each other always does.
10. A measure never changes a rank, a spell or a lead change.
11. Rounds never change the final standings, or a refusal.
12. An entrant's count of rounds at a rank is the number of closes at which the standings show them
    there.
13. A round without changes doesn't cost a pass over the entrants or the places, and counting an
    entrant's rounds doesn't take a pass over the closes.
14. Nobody ever ranks above an entrant whose score beats theirs.
15. If the earliest wins a tie, drawing level with someone who got there first never takes or shares
    their place.
16. Ties are shared unless I ask otherwise, and how they're settled never changes a score or a
    refusal.
17. If my own code can't panic, adding the package doesn't stop me from proving and releasing my
    program, within the limits that README.md gives.
18. A newcomer who lands behind everyone doesn't cost a pass over those who are ahead.

## Other rules
- An entrant takes part once their first change counts, and has no score, rank or deficit until
  then.
- Among simultaneous changes a set comes first, wherever it's listed. Setting one entrant to two
  different scores at one moment is refused.
- Where ties are shared, drawing level is leading. So it's a lead change, earns time on top and
  completes a comeback. But it isn't going ahead for good. If the earliest wins, it's none of these.
- An entrant has had their score since it last became different in any figure, or else since their
  first change. That goes by the figures of the whole score once all of a moment's changes are
  applied, whatever its own `==` says. So changes that cancel out at one moment cost nothing, and
  nor does an addition that `from_figures` caps away.
- With rounds, that time is still the change's own moment and not its close, and leaving a score
  between closes starts it again. Otherwise rounds would change the final standings (rule 11).
- A tie at the start is a shared lead, like any other, even if everyone is at zero. With rounds,
  that's only if it still stands at a close.
- `from_figures` is trusted, so a type can cap or tidy its totals.
- A change high up in thousands of places may be as slow as README.md says.
- Changes that have to be refused are refused before the comparator can cause a panic.
- Entrants who tie are listed in the order of their type's `<`.
- A spell lasts as long as the entrant's rank does, whoever joins or leaves a tie with them.
- The final standings hold after the end, but earn no more time. A rank that's reached at the very
  end makes a spell of no length, and counts as a best rank.
- If tied leaders differ in the measure, a deficit is from the first of them. One who trailed with
  the same measure, as on a tiebreak, and then led has come back from a deficit of 0.
- Of equal comebacks, the first to be completed is reported, then the first entrant's, and with the
  earliest moment at which the deficit stood.
- Two simultaneous sets are different if their figures are, whatever the score's own `==` says.
- A score has to fit its type only once all of a moment's changes are applied.
- If there are several reasons to refuse the changes, the earliest score that can't be worked out is
  reported, then the first entrant's, and conflicting sets come before a score that doesn't fit.
  Changes after the end are only reported if there's no such score, and then the last is named.
- With no changes, the rounds are the closes up to the end, and there are none if there's no end.
- The last round counts even if it earns no time.
- Someone who has no changes has finished 0 rounds at every rank. If nobody led, nobody has the most
  rounds on top, and there's no longest run.
- With rounds, the comparator and the measure only see scores that stood at a close. So two that
  beat each other only between closes don't cause a panic.
