#!/bin/sh
# Follows README.md's first program in a new project, and checks that it prints what README.md shows.
set -e
scratch=$(mktemp -d)
trap 'rm -rf "$scratch"' EXIT

# The other scripts are writing to tmp/, so the package is added from a copy without that.
package=$scratch/fingerprints
mkdir "$package"
cp -R README.md ./*.stet core tests "$package"
block() { sed -n "/^\`\`\`$1\$/,/^\`\`\`\$/p" "$package/README.md" | sed '1d;$d'; }

cd "$scratch"
eval "$(block sh | sed 's|PATH/TO/THIS/FOLDER|"$package"|')"
block stet > src/main.stet
stet run > "$scratch/printed"
block text | diff - "$scratch/printed"
