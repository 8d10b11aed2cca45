# The scripts that need a program which imports the package source this, from the package's folder.
# It makes that program as README.md says to, in a temporary folder, and leaves them there.

package=$PWD
work=$(mktemp -d)
trap 'rm -rf "$work"' EXIT
cd "$work"

# Prints a block of code from README.md that holds the text $1. If several do, $2 counts from 1.
readme_block() {
  awk -v text="$1" -v wanted="${2:-1}" '
    /^```/ {
      if (is_inside && index(block, text) && ++count == wanted) printf "%s", block
      is_inside = !is_inside
      block = ""
      next
    }
    { block = block $0 "\n" }
    END { exit count < wanted }
  ' "$package/README.md"
}

# Prints one of README.md's whole programs, counting from 1.
readme_program() { readme_block 'fn main' "$1"; }

RECORDLOG=$package
commands=$(readme_block 'stet new')
eval "$commands" > /dev/null
{ sed '/^limits /,/^$/d' package.stet; echo; readme_block 'may edit'; } > "$work/package.stet"
mv "$work/package.stet" package.stet
