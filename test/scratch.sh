# Each script sources this first. It gives the script an empty folder of its own, $scratch, since
# scripts run side by side.

scratch=$PWD/tmp/$(basename "$0" .sh)
rm -rf "$scratch"
mkdir -p "$scratch"

# A service links the release in hosts/go/lib, so a script that changes that fails.
release=$PWD/hosts/go/lib
checksums() { cksum "$release"/* 2>/dev/null || true; }
before=$(checksums)
trap '[ "$(checksums)" = "$before" ] || { echo "the test changed hosts/go/lib" >&2; exit 1; }' EXIT

# Copies the Go package to $scratch/trips, and builds the library into the copy.
build_go_package() {
  cp -R hosts/go "$scratch/trips"
  rm -rf "$scratch/trips/lib"
  stet build --lib c trips.stet -o "$scratch/trips/lib"
}
