#!/bin/sh
# Runs the C++ tests, which call the built library as a viewer would.
. test/build.inc

compile tests
"$work/tests"
