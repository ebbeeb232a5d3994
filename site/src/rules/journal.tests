// People count disks from 1. File 4 is Payroll, while stripe 4 is in Alder Dental.
test Event.text {
  :disk_clicking(0)             => "Disk 1 has started clicking."
  :disk_failed(7)               => "Disk 8 has failed."
  :disk_replaced(2)             => "You put a blank disk in bay 3, and ordered another."
  :disk_rebuilt(2)              => "Disk 3 holds all that can be rebuilt onto it."
  :bad_spot_found(4, 1, :check) => "The check found a bad spot in Alder Dental, on disk 2."
  :file_became(4, :on_tape)     => "Payroll is unreadable, but the tape can restore it."
  :file_became(4, :readable)    => "Payroll is back from tape."
  :file_became(4, :gone)        => "Payroll is lost for good."
}
