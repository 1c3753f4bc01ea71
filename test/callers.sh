# Helpers for scripts that use the package as its users do, from a project outside this folder.

package=$PWD
projects=$(mktemp -d)
trap 'rm -rf "$projects"' EXIT

# Prints the block in language $1 that's under README.md's heading $2. It fails unless there's just one.
readme_block() {
  awk -v fence="\`\`\`$1" -v wanted="## $2" '
    /^## / { heading = $0 }
    /^```/ { on = $0 == fence && heading == wanted; found += on; next }
    on
    END { exit found != 1 }
  ' "$package/README.md"
}

# Makes a project of the program in this file, by README.md's steps alone, and goes into it.
new_caller() {
  project=$(mktemp -d "$projects/caller.XXXXXX")
  stet new "$project" tool empty > /dev/null
  cp "$1" "$project/src/main.stet"
  cd "$project"

  # 3 means that the package was added, and needs its grant.
  stet add "$package" traffic/roller > /dev/null 2>&1 || [ $? = 3 ]
  echo '  may use Clock, tasks' >> package.stet
  stet needs src/main.stet --fix > /dev/null
}
