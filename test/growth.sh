#!/bin/sh
# Checks how each call's cost grows, from a map of 2^8 segments to one of 2^16. It counts work and
# not time, so the answer is the same on any machine, and is exact enough to tell n from n log n.
set -eu

# The logarithm doubles between the two sizes. Each limit allows a tenth more than the growth.
constant=1.1
log=2.2
linear=281
n_log_n=563

limits="
is_empty $constant
get $log
extent $log
first_segment $log
first_gap $log
walk_over_nothing $log
split_segments $log
join_pairs $log
clear_segments $log
cover_runs $log
assign_wide_spans $linear
clear_wide_spans $linear
update_short_spans $log
update_everything $linear
fail_early $log
update_by_ends_and_undo $log
update_by_one_wide_segment $linear
refuse_wide_undos $log
segments $linear
gaps $linear
compare $linear
merge $linear
merge_to_nothing $linear
convert $linear
convert_to_nothing $linear
refuse_conversions $log
refuse_losses $log
fill_upward $n_log_n
fill_downward $n_log_n
fill_inward $n_log_n
"

# Prints the work at each size, from making the maps to the end of an expression, which must be true.
work_through() {
  stet eval tests/work.tests --cost --for 2m "var maps = Maps.new(each(256, 65536)); $1" | awk '
    /=> true \(all 2 cases\)$/ { is_right = 1 }
    $1 == "cost" { work[$3] = $4 }
    { report = report $0 "\n" }
    END {
      if (is_right && work["256:"] && work["65536:"]) { print work["256:"], work["65536:"]; exit }
      printf "%s", report > "/dev/stderr"
      exit 1
    }'
}

setup=$(work_through true)
status=0
while read -r name limit; do
  [ -n "$name" ] || continue
  total=$(work_through "maps.$name()")
  echo "$name $limit $setup $total" | awk '{
    growth = ($6 - $4) / ($5 - $3)
    printf "%-26s grows %7.2f times, and may grow %s\n", $1, growth, $2
    exit growth > $2
  }' || { echo "$name grows too fast" >&2; status=1; }
done <<END
$limits
END

exit $status
