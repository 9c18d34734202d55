#!/bin/sh
# The demo supplies one picture, named `in`, and draws whatever outputs are left open.
set -eu

work=$(mktemp -d)
trap 'rm -rf "$work"' EXIT
stet build demo/main.stet --dev -o "$work/demo"

# Prints the title of each row that's drawn.
titles() {
  "$work/demo" "$@" > "$work/drawn"
  sed 's/.*  //' "$work/drawn" | tr '\n' ,
}

test "$(titles)" = "the picture,mix,"
test "$(titles 'split[plain],blur=3[soft]')" = "the picture,plain,soft,"
test "$(titles '[in][in]mix')" = "the picture,mix,"

# Counts that the labels set draw the same picture as written ones.
"$work/demo" '[in]split=3[a][b][c];[b]blur[d];[a][d][c]mix=3' > "$work/counted"
test "$(titles '[in]split[a][b][c];[b]blur[d];[a][d][c]mix')" = "the picture,mix,"
diff "$work/counted" "$work/drawn"

# A label's escape character is shown as a space.
test "$(titles "$(printf 'blur[a\033c]')")" = "the picture,a c,"
"$work/demo" "$(printf 'blur[\033c]')" > "$work/drawn"
if grep "$(printf '\033')" "$work/drawn" > /dev/null; then exit 1; fi

# So is any other control character, and a mark that turns the text around.
for code in 001 007 010 013 016 032 037 177 '302\233' '342\200\250' '342\200\256'; do
  test "$(titles "$(printf "blur[a\\${code}c]")")" = "the picture,a c,"
done

status=0
"$work/demo" '[in]blur[soft];[sotf]blur' > "$work/printed" || status=$?
test "$status" = 1
diff - "$work/printed" <<'END'
[sotf] has nothing to attach to (declared inputs: in)
  [in]blur[soft];[sotf]blur
                 ^^^^^^
END
