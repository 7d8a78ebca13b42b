# Notes

## Open questions about the spec
- **Which XML do the insurers send?** The spec names no schema, and came with no sample. The command
  reads the one layout that README.md describes. An export in another layout, such as ACORD's, has
  to be converted first. src/policy.stet and src/terms.stet are the modules that know the layout.
- **Is a building's own limit inside the shared one, or in place of it?** It's taken to be in place
  of it, so that building no longer draws on the shared limit.
- **Is a policy-wide deductible paid once, or for each building?** Deductibles are compared as for a
  loss to one item alone, where the two are the same.

## Rules that must always hold
1. If I have a coverage today and a quote doesn't, the sheet says that it's missing.
2. A limit that several buildings share is never shown, or judged, as if each had it to itself.
3. A percentage deductible is compared only when the amount that it applies to is known.
4. The figures are the ones that really apply: an endorsement overrides an item's own terms, and
   those override the policy-wide ones.
5. A coverage is never called the same or broader if one of its terms is worse or can't be compared.
6. Nothing in an export is passed over in silence. It's compared, listed for me to check, or refused.
7. Every figure says where it came from.
