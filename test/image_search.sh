#!/bin/sh
# Checks that blank stretches don't make a search slow, and that it finds what a plain one does.
set -e
stet build bench/images/search.stet -o tmp/image_search
tmp/image_search
