# The busy hour between five exchanges. A module of 30 circuits is one E1 line.
trunk Stockholm-Göteborg  installed=120 reserved=4 module=30 price=48000
trunk Göteborg-Malmö      installed=60  reserved=2 module=30 price=31000
trunk Stockholm-Sundsvall installed=60  reserved=2 module=30 price=39000
trunk Sundsvall-Luleå     installed=60  reserved=2 module=30 price=56000

route sto-göt  via=Stockholm-Göteborg                  traffic=105 target=1%
route sto-mal  via=Stockholm-Göteborg,Göteborg-Malmö   traffic=48  target=1%
route göt-mal  via=Göteborg-Malmö                      traffic=47  target=2%
route sto-sun  via=Stockholm-Sundsvall                 traffic=38  target=1%
route sto-lul  via=Stockholm-Sundsvall,Sundsvall-Luleå traffic=21  target=1%
route larm-mal via=Göteborg-Malmö,Stockholm-Göteborg   traffic=2.5 target=0.01% class=priority
route larm-lul via=Sundsvall-Luleå,Stockholm-Sundsvall traffic=1.2 target=0.01% class=priority
