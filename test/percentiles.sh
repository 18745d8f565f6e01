#!/bin/sh
# Expects a list of ranks, with ties by index, to cost no more than a call for each. It uses one
# core, so that its times don't depend on how soon other threads get a turn.
set -e

folder=$(mktemp -d)
trap 'rm -rf "$folder"' EXIT

stet build trials/percentiles.stet -o "$folder/percentiles"
STET_CORES=1 "$folder/percentiles"
