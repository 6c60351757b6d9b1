# level

Keeps matching passages of two or more columns level, by inserting space for print or by mapping scroll positions for screens.
