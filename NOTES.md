# Notes

## Open questions about the spec
1. **Should a reading that's only slightly thicker restart the clock?** SPEC.md says that thickening
   *never* extends a deadline, so even 0.001 in doesn't. A sound spot can therefore fall overdue just
   after a visit. It stays so until it reads no thicker than its thinnest reading, or an engineer
   voids that reading or records a replacement.
2. **Is the safety margin a thickness?** It's taken to be one, added to the minimum. Remaining life
   isn't also halved, as some inspection codes ask.
3. **Which rates are credible?** Those that span 180 days or more, or show a loss of more than
   0.005 in, which is taken as the gauge's noise. A sudden loss is reported as suspicious, but is
   believed until it's voided. The engineers should confirm both numbers.
4. **When is a spot due if it isn't thinning, or is new?** The engineers give each spot a
   longest interval. Until its readings span 180 days, it's also due within 12 months.

## Rules that must always hold
1. No visit is planned for after the day when the faster credible rate, long-term or recent, would
   take the wall below its minimum plus the safety margin.
2. An access season only ever moves a visit earlier. If no day is left, the spot is flagged.
3. A reading that shows the wall getting thicker never gains a spot any time.
4. A spot that has measured at or inside its safety margin is always flagged.
5. Replaced pipe starts afresh: nothing that was measured on the old pipe affects its dates.
6. No reading is ever lost, rounded or counted twice. A file is added whole or not at all.
