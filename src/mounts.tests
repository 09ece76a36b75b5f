test "only disks are read from the mount table, with their names unescaped" {
  mounts = [
    `proc /proc proc rw 0 0`,
    `/dev/sdb1 /media/yoli/My\040Passport exfat rw 0 0`,
    `nas:/videos /mnt/nas nfs rw 0 0`,
    `/dev/sdc1 /mnt/a\134040 fuseblk rw 0 0`,
    "",
  ]
  expect mount_points(mounts.join("\n")) == ["/media/yoli/My Passport", `/mnt/a\040`]
}

test "a drive is looked for where it was, and then on each disk" {
  expect likely_folders(["/usb/Videos"], ["/", "/mnt"])
    == ["/usb/Videos", "/", "/Videos", "/mnt", "/mnt/usb/Videos", "/mnt/Videos"]
}
