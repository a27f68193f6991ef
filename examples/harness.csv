label,length_mm,quantity,lead_strip_mm,tail_strip_mm
BATT+,2400,250,10,10
GND-1,1200.5,1000,6,6
IGN-15,860,500,6,4.5
CAN-H,3150,250,4,4
K1-4,80,2000,4,
