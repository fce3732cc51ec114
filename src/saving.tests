expect is_written_in_place("/dev/fd/3") and is_written_in_place("//dev//stdin")
expect not is_written_in_place("/dev/shm/k.grp") and not is_written_in_place("dev/k.grp")
