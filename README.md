# standin

Makes weightless stand-ins for the files on drives that aren't plugged in.

    standin add TREE DRIVE [--name NAME]
