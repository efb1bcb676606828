#!/bin/sh
# Checks that blank stretches don't make a search slow, and that it finds what a plain one does.
set -e
stet build checks/image_search.stet -o tmp/image_search
tmp/image_search
