# Shared by the scripts in test/ and slow/, which read it with `.`.

club="$(dirname "$0")/../examples/club.txt"

# Prints the club circuit with just its first $1 cars.
club_field() { awk -v cars="$1" '{ print } /^car / && ++seen == cars { exit }' "$club"; }

# Prints the rows of the standings in the report $1, for cars with names like c12 and drivers like d3.
# A row's fourth field is the car's laps.
standings() { awk '$2 ~ /^c[0-9]+$/ && $3 ~ /^d/' "$1"; }
