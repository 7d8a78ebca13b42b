insurer,code,coverage,applies_to
Ash,B,Building,building
Ash,F,Flood,building
Ash,F,Flood,vehicle
Ash,W,Windstorm,building
Ash,K,Collision,vehicle
Ash,G,Liability,policy
Ash,BLDG,Building,building
Ash,FLOOD,Flood,building
Ash,FLOOD,Flood,vehicle
Ash,WIND,Windstorm,building
Ash,QUAKE,Earthquake,building
Ash,AUTO,Auto liability,vehicle
Ash,COLL,Collision,vehicle
Ash,GL,General liability,policy
Ash,C,Contents,building
Ash,BI,Business income,building
Ash,BPP,Contents,building
Ash,BLKT,Building,building
Ash,BLKT,Contents,building
Ash,AL,Auto liability,vehicle
Elm,P1,Building,building
Elm,P7,Windstorm,building
Ash,MED,Medical payments,vehicle
Ash,RENT,Rental,vehicle
Ash,TOW,Towing,vehicle
Ash,FB,Flood,building
Ash,FV,Flood,vehicle
