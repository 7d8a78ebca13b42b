insurer,code,coverage,applies_to
Harbor Mutual,BLDG,Building,building
Harbor Mutual,FLOOD,Flood,building
Harbor Mutual,WIND,Windstorm,building
Harbor Mutual,COLL,Collision,vehicle
Harbor Mutual,GL,General liability,policy
Thrift Casualty,P-100,Building,building
Thrift Casualty,P-210,Flood,building
Thrift Casualty,P-220,Windstorm,building
Thrift Casualty,A-300,Collision,vehicle
Thrift Casualty,L-400,General liability,policy
