# Local Time Lookup

A UDP server that converts between universal and local time, for devices that have no room for the
world's time zone rules.
