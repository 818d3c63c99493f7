#!/bin/bash
# Adds the package to new projects, as README.md says, and proves, releases and runs each. The
# package's claims are proved again there, and may fail although they pass in this folder.
set -euo pipefail

package=$PWD
work=$(mktemp -d)
trap 'rm -rf "$work"' EXIT

# Takes a project's name, and reads its program. The release has to print what's on file 3.
check_caller() {
  echo "$1"
  mkdir "$work/$1"
  cd "$work/$1"
  cat > ../program
  stet new . tool empty > /dev/null
  stet add "$package" acme/quorum > /dev/null
  mv ../program src/main.stet
  stet prove
  stet release -o out/caller
  out/caller | diff - /dev/fd/3
}

readme_example() {
  awk -v wanted="$1" '/^```/ { inside = /stet/ && ++count == wanted; next } inside' "$package/README.md"
}

check_caller tuning < <(readme_example 1) 3<<END
2500
a c
1000
END

check_caller redraws < <(readme_example 2) 3<<END
a c e
e
END

check_caller outages < <(readme_example 3) 3<<END
1003
["a"]: 1003
["b"]: 1003
["c"]: 1003
["d"]: 1003
["e"]: 1333
["d", "e"]: 1000
END

# A call that's added to the package has to be added to every_call.stet too.
for call in $(sed -nE 's/^pub fn (\w+\.)?(\w+)\(.*/\2/p' "$package"/*.stet); do
  grep -qE "\b$call\(" "$package/tests/every_call.stet" || { echo "$call isn't called"; exit 1; }
done

# These say what they print in the comment after each `Console.print`.
for name in every_call relying_caller; do
  source=$package/tests/$name.stet
  check_caller $name < <(sed 's|^import quorum|import acme/quorum|' "$source") \
    3< <(sed -n 's|.*Console.print.*  // ||p' "$source")
done
