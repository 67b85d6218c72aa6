
3601059782 15888 27 2 4966
