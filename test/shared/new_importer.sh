# Moves the script that sources this to a new program, which has added the package and is removed
# when the script ends. The package's own folder is left in $package.
package=$PWD
folder=$(mktemp -d)
trap 'rm -rf "$folder"' EXIT
cd "$folder"
stet new . tool empty > /dev/null
stet add "$package" games/towers > /dev/null

# Checks the program, and leaves what that printed in the file named report.
check() { stet check -v > report 2>&1 || { cat report; exit 1; }; }
