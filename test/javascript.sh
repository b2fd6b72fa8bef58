#!/bin/sh
# Runs the search's tests as JavaScript, whose stack is far smaller than native code's.
exec stet test --js src/regions.tests src/gaps.tests
