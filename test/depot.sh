# The five-station depot and the time limit that timed_depots.sh and drawn_depots.sh share.

# Prints the depot's plan. Each argument is a setting, such as fleet=300. Those that have no value
# below are required. Its limits allow 19,763 mixes.
depot() (
  road_time=45d inspection_time=3.5h workshop_time=2.3d parts_time=3.2d wash_time=50min
  percent_to_workshop=37 percent_to_parts=18
  truck_price=85000 inspection_price=60000 workshop_price=120000 wash_price=45000
  budget=

  unset fleet promise target inspection_bays workshop_bays
  export "$@"
  cat <<END
fleet $fleet
promise $promise on road
target $target
station road bays $promise time $road_time
station inspection bays $inspection_bays time $inspection_time
station workshop bays $workshop_bays time $workshop_time
station parts bays unlimited time $parts_time
station wash bays 1 time $wash_time
route road -> inspection 100%
route inspection -> workshop $percent_to_workshop%
route inspection -> wash $((100 - percent_to_workshop))%
route workshop -> parts $percent_to_parts%
route workshop -> inspection 7%
route workshop -> wash $((93 - percent_to_parts))%
route parts -> workshop 100%
route wash -> road 100%
price trucks $truck_price up to 60
price inspection $inspection_price up to 5
price workshop $workshop_price up to 8 setup 30000
price wash $wash_price up to 5
${budget:+budget $budget}
END
)

# Reports on the file `plan`, into the file `out`, within so many seconds. They're the processor's,
# so it doesn't matter what else is running.
report_within() {
  (ulimit -t "$1"; exec "$PROGRAM" plan) > out ||
    { echo "no report within $1 seconds for: $(cat plan)"; exit 1; }
}
