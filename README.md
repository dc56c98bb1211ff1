# Render Hour Estimates

An HTTP service that estimates what an architectural animation will cost to render, from a few timed
test frames, and keeps each project within its allowance of render hours.
