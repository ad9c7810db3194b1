  0+48                0.000100 radio     define 1   cell %d hears %d dBm
  48+51               0.000180 scheduler define 1   phone %d gets %d blocks
  99+44               0.000260 control   define 4   phone %d attached
  143+26              1.000020 control   event 4    phone 17 attached
  169+26              1.000500 radio     event 1    cell 2 hears -71 dBm
! 195+22          SKIPPED 22 bytes: bad payload checksum
  217+27              1.002000 scheduler event 1    phone 17 gets 12 blocks
! 244+24              1.002500 radio     event 1    FAILED: the decoder exited with code 70
  268+26              1.003500 radio     event 1    cell 2 hears -74 dBm
! 294+25              1.004000 control   event 9    FAILED: no such definition
