# What the scripts in this folder share. It has no #! line, so it isn't run as one of them.

# Fails unless the first text is the second.
same() {
  [ "$1" = "$2" ] || { printf 'in %s\nexpected: %s\nbut got: %s\n' "$PWD" "$2" "$1"; exit 1; }
}

# Fails unless this command succeeds within 30 seconds.
eventually() {
  for _ in $(seq 300); do
    if "$@"; then return; fi
    sleep 0.1
  done
  echo "this never came true: $*"
  exit 1
}
