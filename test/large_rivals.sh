#!/bin/sh
# Does all that large.sh does, in a country where an owner needs 7.5% of a market to be a rival.
exec sh "$(dirname "$0")/large.sh" 7.5
