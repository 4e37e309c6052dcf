# Find the Lossy Link
A server that collects end-to-end probe results, and works out which network links could explain the losses. SPEC.md says what it's for.
