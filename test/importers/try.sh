# Tries programs as a user gets the package. A script reads this in from the project's top.
#
# The programs in this folder end in .txt so that stet doesn't take them for this project's.

set -u
package=$PWD
programs=$package/test/importers
work=$(mktemp -d)
trap 'rm -rf "$work"' EXIT

# Each program gets a copy of this project, and of a cache that has only what adding left there.
mkdir "$work/new"
(
  export STET_CACHE=$work/new/cache
  cd "$work/new" && stet new app tool empty && cd app && stet add "$package" local/pathfit
) || exit 1

# `try_program FILE SECONDS CHECK` releases, proves and runs FILE in a new project of its own, with
# no earlier proofs to reuse. It has to print what its `// prints:` lines say, and then the command
# CHECK has to pass in that project.
try_program() (
  name=$(basename "$1" .txt)
  export STET_CACHE=$work/$name/cache
  {
    cp -a "$work/new" "$work/$name" &&
      cd "$work/$name/app" &&
      cp "$1" src/main.stet &&
      stet release --time-limit "$2" &&
      stet prove --time-limit "$2" &&
      out/main >../printed &&
      sed -n 's|^// prints: ||p' "$1" | diff - ../printed &&
      "$3"
  } >"$work/log" 2>&1 && return

  echo "FAILED: $name"
  tail -n 20 "$work/log"
  return 1
)
