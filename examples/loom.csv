label,wire,length_mm,quantity,lead_strip_mm,tail_strip_mm
IGN,0.5 red,860,100,6,6
GND,2.5 black,1200.5,50,8,8
LAMP,0.5 red,600,40,6,
