// Works out how often to pick each sufficient group of replicas, so that the busiest carries little
// load, and draws groups around the replicas that are down.

pub module

part problems, rules
