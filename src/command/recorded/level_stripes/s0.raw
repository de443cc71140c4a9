PQPQPQPQPQPQPQPQPQPQPQPQPQPQPQPQPOPOPOPOPOPOPOPOPOPOPOPOPOPOPOPOPNPNPNPNPNPNPNPNPNPNPNPNPNPNPNPNPOPOPOPOPOPOPOPOPOPOPOPOPOPOPOPOPOPOPOPOPOPOPOPOPOPOPOPOPOPOPOPOPRPRPRPRPRPRPRPRPRPRPRPRPRPRPRPRPRPRPRPRPRPRPRPRPRPRPRPRPRPRPRPRPPPPPPPPPPPPPPPPPPPPPPPPPPPPPPPPPOPOPOPOPOPOPOPOPOPOPOPOPOPOPOPOPQPQPQPQPQPQPQPQPQPQPQPQPQPQPQPQPRPRPRPRPRPRPRPRPRPRPRPRPRPRPRPRPQPQPQPQPQPQPQPQPQPQPQPQPQPQPQPQPQPQPQPQPQPQPQPQPQPQPQPQPQPQPQPQPPPPPPPPPPPPPPPPPPPPPPPPPPPPPPPPPNPNPNPNPNPNPNPNPNPNPNPNPNPNPNPNPOPOPOPOPOPOPOPOPOPOPOPOPOPOPOPOPPPPPPPPPPPPPPPPPPPPPPPPPPPPPPPPPRPRPRPRPRPRPRPRPRPRPRPRPRPRPRPRPOPOPOPOPOPOPOPOPOPOPOPOPOPOPOPOPNPNPNPNPNPNPNPNPNPNPNPNPNPNPNPNPOPOPOPOPOPOPOPOPOPOPOPOPOPOPOPOPOPOPOPOPOPOPOPOPOPOPOPOPOPOPOPOPOPOPOPOPOPOPOPOPOPOPOPOPOPOPOPOPPPPPPPPPPPPPPPPPPPPPPPPPPPPPPPPPQPQPQPQPQPQPQPQPQPQPQPQPQPQPQPQPQPQPQPQPQPQPQPQPQPQPQPQPQPQPQPQPOPOPOPOPOPOPOPOPOPOPOPOPOPOPOPOPQPQPQPQPQPQPQPQPQPQPQPQPQPQPQPQPNPNPNPNPNPNPNPNPNPNPNPNPNPNPNPNPRPRPRPRPRPRPRPRPRPRPRPRPRPRPRPRPRPRPRPRPRPRPRPRPRPRPRPRPRPRPRPRPNPNPNPNPNPNPNPNPNPNPNPNPNPNPNPNPNPNPNPNPNPNPNPNPNPNPNPNPNPNPNPNPRPRPRPRPRPRPRPRPRPRPRPRPRPRPRPRPRPRPRPRPRPRPRPRPRPRPRPRPRPRPRPRPRPRPRPRPRPRPRPRPRPRPRPRPRPRPRPRPPPPPPPPPPPPPPPPPPPPPPPPPPPPPPPPPRPRPRPRPRPRPRPRPRPRPRPRPRPRPRPRPQPQPQPQPQPQPQPQPQPQPQPQPQPQPQPQPOPOPOPOPOPOPOPOPOPOPOPOPOPOPOPOPQPQPQPQPQPQPQPQPQPQPQPQPQPQPQPQPQPQPQPQPQPQPQPQPQPQPQPQPQPQPQPQPNPNPNPNPNPNPNPNPNPNPNPNPNPNPNPNPNPNPNPNPNPNPNPNPNPNPNPNPNPNPNPN