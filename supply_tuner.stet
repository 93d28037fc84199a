// Plans a district heating plant's supply temperature and pump head, hour by hour.

pub module

import ./network

pub type Pipe = network.Pipe
pub type Substation = network.Substation
pub type Network = network.Network
pub type NetworkError = network.NetworkError
pub type BadNumber = network.BadNumber
pub type SecondPath = network.SecondPath
