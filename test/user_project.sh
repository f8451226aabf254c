# The scripts that try the package as a user would begin by sourcing this, from the package's top.
# It follows README.md's steps in a temporary folder, and leaves them in that new project.

package=$PWD
project=$(mktemp -d)
trap 'rm -rf "$project"' EXIT
cd "$project"

# Runs a command, and only shows its output if it fails, which ends the script.
quietly() { "$@" > .output 2>&1 || { cat .output; exit 1; }; }

quietly stet new . tool empty
quietly stet add "$package" local/lending
echo '  may use Random' >> package.stet
rm -f src/main.tests
