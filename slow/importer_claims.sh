#!/bin/sh
# A program that relies on the package's claims proves them again, which takes a minute or two. Run
# this from the project's top after you change a claim.
exec test/importer.sh --claims
