#!/bin/sh
# Each example in README.md runs, and prints the text that's shown below it.
set -eu

rm -rf tmp/readme
mkdir -p tmp/readme
awk '
  /^```stet/ { count += 1; file = "tmp/readme/example" count ".stet"; next }
  /^```text/ { file = "tmp/readme/example" count ".txt"; next }
  /^```/ { file = "" }
  # Inside its own folder, the package goes by its bare name.
  file { sub(/^import local\/swing/, "import swing"); print > file }
' README.md

for example in tmp/readme/*.stet; do
  stet run "$example" > "$example.out"
  diff "${example%.stet}.txt" "$example.out"
done
