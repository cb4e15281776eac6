// A script machine that bills every string, list, record and frame to a seller's memory quota.

pub module
