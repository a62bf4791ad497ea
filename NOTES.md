# Notes

## Open questions about the spec

- **Do pledges conflict if one of them never falls due?** Taken as no. Two pledges collide when both
  take effect and they promise opposite things. Voters still challenge any opposites that they hear.
- **Which of two conflicting pledges wins?** Both take effect, so the one carried out later stands.
- **Can the candidate lose?** Taken as no, since the spec goes on to a first day in office.

## Rules that must always hold

1. Nothing in the paper comes from nowhere: each consequence was promised by a pledge that I made,
   and that pledge was set off by starting facts or by earlier consequences.
2. No pledge takes effect twice, so the day ends even if my promises go in a circle.
3. The day doesn't end early: every pledge whose condition came true takes effect.
4. Whenever two pledges collide, the paper quotes both and names exactly who heard each. It reports
   no collision that didn't happen.
5. A voter only throws back at me what was said in their hearing.
6. I'm never held to something that I didn't say: a line that isn't understood promises nothing.
