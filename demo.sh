#!/bin/bash
# demo.sh PROGRAM
#
# Starts the server on a folder of its own, plays a short day, and prints the board as it changes.
set -e
port=${PORT:-7400}
data=$(mktemp -d)
trap 'kill "$server"; wait; rm -r "$data"' EXIT

# Each token is its owner's name, which will only do for a demo.
COORDINATORS=shore:shore SKIPPERS=osprey:osprey,tern:tern LEADERS=kim:kim \
  "$1" --listen "127.0.0.1:$port" --data "$data" > "$data.log" 2>&1 &
server=$!
for _ in $(seq 100); do
  grep -q '^listening' "$data.log" && break
  sleep 0.1
done
grep -q '^listening' "$data.log" || { cat "$data.log"; exit 1; }
rm "$data.log"

# The time that many minutes from the start of this one.
started=$(($(date +%s) / 60 * 60))
at() { TZ=UTC printf '%(%FT%TZ)T' $((started + 60 * $1)); }

# Signs in as $1, sends the line $2, and prints the reply.
send() {
  exec 3<> "/dev/tcp/127.0.0.1/$port"
  printf 'HELLO %s\n%s\n' "$1" "$2" >&3
  read -r _ <&3
  printf '%s> %s\n' "$1" "$2"
  while read -r line <&3; do
    echo "    $line"
    case $line in OK* | ERR* | END) break ;; esac
  done
}

echo '# The coordinator enters the site and the forecast.'
send shore 'TECH ann bob cy'
send shore 'TURBINE t1 30000 0'
send shore 'TURBINE t2 31500 800'
send shore 'BOAT osprey 12 20 1.5'
send shore 'BOAT tern 2 25 1.2'
send shore "FORECAST 0.9 $(at 240) 1.8 $(at 600)"

echo '# Osprey takes three people out. The two sides disagree about where cy got off.'
for side in osprey kim; do send $side "TRANSFER $(at -120) port osprey ann bob cy"; done
for side in osprey kim; do send $side "TRANSFER $(at -60) osprey t1 ann bob"; done
send osprey "TRANSFER $(at -45) osprey t2 cy"
send kim "TRANSFER $(at -45) osprey t1 cy"
send shore SHOW

echo '# The team leader corrects that. Then the weather closes in, and osprey breaks down.'
send kim "TRANSFER $(at -45) osprey t2 cy"
send shore "FORECAST 0.9 $(at 60) 1.8 $(at 600)"
send shore 'SERVICE osprey out'
send shore SHOW
