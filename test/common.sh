# What the scripts in test/ and slow/ share. They read it from the top of the package. It has no
# "#!" line, so that it isn't run as a script itself.

# This folder is removed when the script ends.
work=$(mktemp -d)
trap 'rm -rf "$work"' EXIT

# Skips the script unless it can read this file of /proc/self.
skip_without_proc() {
  if [ ! -r "/proc/self/$1" ]; then
    echo "it needs Linux's /proc" > "$SKIP_FILE"
    exit 0
  fi
}

# Runs a benchmark that prints lines of NAME=NUMBER, and sets those variables. Apart from
# `milliseconds`, they're in bytes.
run() {
  unset milliseconds held peak packed
  "$@" > "$work/report"
  echo "$*:" $(cat "$work/report")
  . "$work/report"
}
