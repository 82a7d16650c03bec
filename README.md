# Planted Bug Runs

An HTTP service that measures students' tests against bugs that their teacher has planted.
