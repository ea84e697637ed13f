
3177779663 12727 6 4 12097
