insurer,code,coverage,applies_to
Ash,B,Building,building
Ash,F,Flood,building
Ash,W,Windstorm,building
Ash,K,Collision,vehicle
Ash,G,Liability,policy
